// The terms in which Band's claims say what may start or stop a melody note. A key is what the
// player presses, and a pitch is what its note carries.

part of backingband

spec fn touches_keys(input: Input) -> Bool { input is :press(_, _) | :release(_) | :all_off }

spec fn ends_the_song(input: Input) -> Bool { input is :ending | :stop | :all_off }

// The lowest key that may sound as melody. The left hand's do if the band is stopped.
spec fn Band.lowest_melody_key(self, inputs: [TimedInput]) -> Int {
  if @form.plays_on() and inputs.all(timed => not ends_the_song(timed.input)) { @split } else { 0 }
}

spec fn is_melody_press(input: Input, lowest_key: Int) -> Bool {
  input is :press(key, _) and key >= lowest_key
}

spec fn touches_key(input: Input, key: Int) -> Bool {
  match input {
    :press(touched, _) | :release(touched) => touched == key
    else => input is :all_off
  }
}

// The transpose that's in force after the first `count` inputs.
spec fn transpose_after(first: Int, inputs: [TimedInput], count: Int) -> Int {
  decreases count

  if count <= 0 { return first }
  if inputs.get(count - 1)?.input is some(:set_transpose(transpose)) { return transpose }
  transpose_after(first, inputs, count - 1)
}

spec fn asks_for_pitch(input: Input, transpose: Int, pitch: Int, lowest_key: Int) -> Bool {
  input is :press(key, _) and key >= lowest_key and key + transpose == pitch
}

// Whether an input accounts for one of the melody's events. A press may stop a note to make room.
// `is_own` says whether the event's note was started by the input's key.
spec fn causes(
  timed: TimedInput,
  event: NoteEvent,
  transpose: Int,
  lowest_key: Int,
  is_own: pure fn(Int) -> Bool,
) -> Bool {
  event.at == timed.at and match timed.input {
    :press(key, velocity) => key >= lowest_key
      and (event.action is :stop
        or (event.note.key == key + transpose and event.note.velocity == velocity))
    :release(key) => event.action is :stop and is_own(key)
    :all_off => event.action is :stop
    else => false
  }
}

// Whether a key is sounding this pitch.
spec fn Band.sounds(self, key: Int, pitch: Int) -> Bool {
  any slot in @voices.playing {
    slot is some(note)
      and note.part is :melody
      and note.key == pitch
      and @pressed_for[note.key] == key
  }
}

// Whether a key is sounding this pitch, or is pressed for it in the first `count` inputs.
spec fn Band.is_pressed_for(self, inputs: [TimedInput], count: Int, key: Int, pitch: Int) -> Bool {
  @sounds(key, pitch) or any i, timed in inputs {
    i < count
      and timed.input is :press(pressed, _)
      and pressed == key
      and key + transpose_after(@transpose, inputs, i) == pitch
  }
}

// Whether each melody note is put down to a key that really was pressed for it.
spec fn Band.knows_its_keys(self, before: Band, inputs: [TimedInput], count: Int) -> Bool {
  every slot in @voices.playing {
    if slot is some(note) and note.part is :melody {
      before.is_pressed_for(inputs, count, @pressed_for[note.key], note.key)
    }
  }
}

spec fn Band.has_started(self, at: Int, pitch: Int, velocity: Int) -> Bool {
  any event in @voices.melody_events() {
    event.at == at
      and event.action is :start
      and event.note.key == pitch
      and event.note.velocity == velocity
  }
}

spec fn melody_presses(inputs: [TimedInput], lowest_key: Int) -> Int {
  inputs.count(timed => is_melody_press(timed.input, lowest_key))
}

spec fn Band.melody_comes_from(self, before: Band, inputs: [TimedInput], lowest_key: Int) -> Bool {
  every event in @voices.melody_events() {
    any i, timed in inputs {
      causes(
        timed,
        event,
        transpose_after(before.transpose, inputs, i),
        lowest_key,
        key => before.is_pressed_for(inputs, i, key, event.note.key),
      )
    }
  }
}

spec fn Band.has_sounded_presses(self, before: Band, inputs: [TimedInput], count: Int) -> Bool {
  every i, timed in inputs {
    if i < count and timed.input is :press(key, velocity) and key >= @split {
      pitch = key + transpose_after(before.transpose, inputs, i)
      if 0 <= pitch <= 127 { @has_started(timed.at, pitch, velocity) }
    }
  }
}

// Whether these inputs neither touch a melody note's key, nor ask for its pitch with another.
spec fn Band.is_held_through(self, note: Note, inputs: [TimedInput], lowest_key: Int) -> Bool {
  note.part is :melody and every i, timed in inputs {
    not touches_key(timed.input, @pressed_for[note.key])
      and not asks_for_pitch(
        timed.input,
        transpose_after(@transpose, inputs, i),
        note.key,
        lowest_key,
      )
  }
}

// Whether each melody note that's held through these inputs still has its voice, with no event on
// it, and still belongs to its key.
spec fn Band.sustains(self, before: Band, inputs: [TimedInput], lowest_key: Int) -> Bool {
  every voice, slot in before.voices.playing {
    if slot is some(note) and before.is_held_through(note, inputs, lowest_key) {
      @voices.playing[voice] == slot
        and @voices.events_on(voice) == 0
        and @pressed_for[note.key] == before.pressed_for[note.key]
    }
  }
}

// The last of these inputs that presses this key, releases it or turns everything off.
spec fn last_touch(inputs: [TimedInput], key: Int) -> Input? {
  last = inputs.last() else return none
  if touches_key(last.input, key) { last.input } else { last_touch(inputs[..inputs.size - 1], key) }
}

spec fn Band.has_stopped_releases(self, inputs: [TimedInput]) -> Bool {
  every slot in @voices.playing {
    if slot is some(note) and note.part is :melody {
      last_touch(inputs, @pressed_for[note.key]) is none | some(:press(_, _))
    }
  }
}

// The pitch that a key was last pressed for in the first `count` inputs. It's none if the key has
// been let go since, or another has asked for that pitch.
spec fn held_pitch(
  first: Int,
  inputs: [TimedInput],
  count: Int,
  key: Int,
  lowest_key: Int,
) -> Int? {
  decreases count

  if count <= 0 { return none }
  last = inputs.get(count - 1)?.input else return none
  transpose = transpose_after(first, inputs, count - 1)
  if touches_key(last, key) {
    return if last is :press(_, _) { key + transpose } else { none }
  }

  pitch = held_pitch(first, inputs, count - 1, key, lowest_key) else return none
  if asks_for_pitch(last, transpose, pitch, lowest_key) { none } else { pitch }
}

spec fn Band.holds_presses(
  self,
  before: Band,
  inputs: [TimedInput],
  count: Int,
  lowest_key: Int,
) -> Bool {
  every key: Key {
    if key >= @split
        and held_pitch(before.transpose, inputs, count, key, lowest_key) is some(pitch)
        and 0 <= pitch <= 127 {
      @sounds(key, pitch)
    }
  }
}
