// The terms in which Band's claims say what may start or stop a melody note.

part of backingband

spec fn touches_keys(input: Input) -> Bool { input is :press(_, _) | :release(_) | :all_off }

spec fn ends_the_song(input: Input) -> Bool { input is :ending | :stop | :all_off }

// The lowest key that may sound as melody. The left hand's do if the band is stopped.
spec fn Band.lowest_melody_key(self, inputs: [TimedInput]) -> Int {
  if @form.plays_on() and inputs.all(timed => not ends_the_song(timed.input)) { @split } else { 0 }
}

spec fn is_melody_press(input: Input, lowest_key: Int) -> Bool {
  input is :press(key, _) and key >= lowest_key
}

spec fn touches_key(input: Input, key: Int) -> Bool {
  match input {
    :press(touched, _) | :release(touched) => touched == key
    else => input is :all_off
  }
}

spec fn is_held_through(slot: Note?, inputs: [TimedInput]) -> Bool {
  slot is some(note)
    and note.part is :melody
    and inputs.all(timed => not touches_key(timed.input, note.key))
}

// Whether an input accounts for one of the melody's events. A press may stop a note to make room.
spec fn causes(at: Int, input: Input, event: NoteEvent, lowest_key: Int) -> Bool {
  event.at == at and match input {
    :press(key, velocity) => key >= lowest_key
      and (event.action is :stop or (event.note.key == key and event.note.velocity == velocity))
    :release(key) => event.action is :stop and event.note.key == key
    :all_off => event.action is :stop
    else => false
  }
}

spec fn Band.has_started(self, at: Int, key: Int, velocity: Int) -> Bool {
  any event in @voices.melody_events() {
    event.at == at
      and event.action is :start
      and event.note.key == key
      and event.note.velocity == velocity
  }
}

spec fn melody_presses(inputs: [TimedInput], lowest_key: Int) -> Int {
  inputs.count(timed => is_melody_press(timed.input, lowest_key))
}

spec fn Band.melody_comes_from(self, inputs: [TimedInput], lowest_key: Int) -> Bool {
  every event in @voices.melody_events() {
    any timed in inputs { causes(timed.at, timed.input, event, lowest_key) }
  }
}

spec fn Band.has_sounded_presses(self, inputs: [TimedInput]) -> Bool {
  every timed in inputs {
    if timed.input is :press(key, velocity) and key >= @split {
      @has_started(timed.at, key, velocity)
    }
  }
}

// Whether each melody note that these inputs don't touch still has its voice, with no event on it.
spec fn Band.sustains(self, before: Band, inputs: [TimedInput]) -> Bool {
  every voice, slot in before.voices.playing {
    if is_held_through(slot, inputs) {
      @voices.playing[voice] == slot and @voices.events_on(voice) == 0
    }
  }
}

// The last of these inputs that presses this key, releases it or turns everything off.
spec fn last_touch(inputs: [TimedInput], key: Int) -> Input? {
  last = inputs.last() else return none
  if touches_key(last.input, key) { last.input } else { last_touch(inputs[..inputs.size - 1], key) }
}

spec fn Band.has_stopped_releases(self, inputs: [TimedInput]) -> Bool {
  every slot in @voices.playing {
    if slot is some(note) and note.part is :melody {
      last_touch(inputs, note.key) is none | some(:press(_, _))
    }
  }
}

spec fn Band.holds_presses(self, inputs: [TimedInput]) -> Bool {
  every key: Key {
    if key >= @split and last_touch(inputs, key) is some(:press(_, _)) {
      any slot in @voices.playing {
        slot is some(note) and note.part is :melody and note.key == key
      }
    }
  }
}
