// Shares a fixed number of voices among the parts. Every NoteEvent is made here, as a voice is
// filled or emptied, so no other module can leave a note hanging or stop one twice.

import ./notes {
  Action, Frame, Key, Note, NoteEvent, Part, Voice, VoiceCount, max_voices, is_paired, sounding,
}

pub type Voices {
  pub readonly count: VoiceCount,
  pub readonly playing: [Note?; max_voices] = [none; max_voices],
  // When each voice last started or stopped a note.
  changed_at: [Frame; max_voices] = [0; max_voices],
  // What has happened since the last call of `clear_events`.
  pub readonly events: List<NoteEvent> = [],
  pub readonly earlier_events: ProofOnly<List<NoteEvent>> = proof_only([]),
}
  claim is_paired(@earlier_events + @events)
  claim every voice in 0..max_voices {
    @playing[voice] == sounding(@earlier_events + @events, voice)
  }
  claim every voice in @count..max_voices { @playing[voice] is none }
  claim every event in @events { event.voice < @count }
  claim every method except [clear_events] { @follows(old self) }

pub fn Voices.new(count: VoiceCount) -> Voices { Voices { count } }

pub spec fn Voices.melody_events(self) -> [NoteEvent] {
  @events.filter(event => event.note.part is :melody)
}

pub spec fn Voices.melody_voices(self) -> Int { @playing.count(slot => is_melody(slot)) }

spec fn is_melody(slot: Note?) -> Bool { slot is some(note) and note.part is :melody }

pub spec fn Voices.is_full(self) -> Bool {
  every voice in 0..@count { @playing[voice] is not none }
}

pub spec fn Voices.events_on(self, voice: Int) -> Int {
  @events.count(event => event.voice == voice)
}

// Whether a voice has been left alone since `before`, and not even stopped and started again.
pub spec fn Voices.keeps(self, before: Voices, voice: Voice) -> Bool {
  @events_on(voice) == before.events_on(voice) and @playing[voice] == before.playing[voice]
}

// Whether each voice has either been left alone, or has a new event to show for it.
pub spec fn Voices.follows(self, before: Voices) -> Bool {
  every voice in 0..max_voices {
    @keeps(before, voice) or @events_on(voice) > before.events_on(voice)
  }
}

// Whether no melody note has started or stopped since `before`.
pub spec fn Voices.keeps_melody(self, before: Voices) -> Bool {
  @melody_events() == before.melody_events()
    and @melody_voices() == before.melody_voices()
    and every voice, slot in before.playing {
      if is_melody(slot) or is_melody(@playing[voice]) { @keeps(before, voice) }
    }
}

// Whether each melody note has been left alone since `before`, apart from one key's.
pub spec fn Voices.keeps_other_keys(self, before: Voices, key: Int) -> Bool {
  every voice, slot in before.playing {
    if slot is some(note) and note.part is :melody and note.key != key { @keeps(before, voice) }
  }
}

// Whether the melody's events are those of `before`, and perhaps some more that pass a test.
pub spec fn Voices.adds_to_melody(
  self,
  before: Voices,
  is_allowed: pure fn(NoteEvent) -> Bool,
) -> Bool {
  (every event in before.melody_events() { @melody_events().has(event) })
    and every event in @melody_events() { before.melody_events().has(event) or is_allowed(event) }
}

pub fn Voices.clear_events(edit self) {
  @earlier_events = proof_only(@earlier_events + @events)
  @events.clear()
}

pub fn Voices.is_playing(self, part: Part, key: Key) -> Bool {
  @playing.any(slot => slot is some(note) and note.part == part and note.key == key)
}

// Starts a note, unless every voice is playing something more important.
pub fn Voices.start(edit self, at: Frame, note: Note) {
  claim every voice, slot in @playing {
    slot is none or slot == note or slot == old @playing[voice]
  }

  claim every voice, slot in old @playing {
    if slot is some(other) and other.part == note.part and other.key == note.key {
      not @keeps(old self, voice)
    }
  }

  // Another key's note only loses its voice to a part that may take it, and when none is free.
  claim every voice, slot in old @playing {
    if slot is some(other) and not (other.part == note.part and other.key == note.key) {
      @keeps(old self, voice)
        or (may_give_way(other.part, note.part) and @playing[voice] == note and @is_full())
    }
  }

  claim if (old self).is_full() and not (old self).is_playing(note.part, note.key) { @is_full() }

  // The player is always heard, and no other part's note starts or stops one of theirs.
  claim if note.part is :melody {
    @events.last() is some(last) and last.action is :start and last.note == note and last.at == at
  } else {
    @keeps_melody(old self)
  }

  // The melody only takes a voice from itself when the band has none to give.
  claim if (old self).melody_voices() < @count { @keeps_other_keys(old self, note.key) }
  claim @melody_voices() <= (old self).melody_voices() + 1
  claim @adds_to_melody(
    old self,
    event => event.at == at and (event.action is :stop or event.note == note),
  )

  // A part never has one key down twice, since a MIDI instrument couldn't tell the two apart.
  @stop(at, note.part, note.key)

  voice = @free_voice() else @voice_to_take(at, note.part) else return
  prove if is_melody(@playing[voice]) { @melody_voices() >= @count } by {
    prove every slot in @playing[..@count] { is_melody(slot) }
    prove @playing[..@count].count(slot => is_melody(slot)) == @count
  }

  @silence(at, voice)
  @playing[voice] = note
  @changed_at[voice] = at
  @events.push(NoteEvent { at, action: :start, voice, note })
}

// Does nothing if the note never got a voice, or has lost it.
pub fn Voices.stop(edit self, at: Frame, part: Part, key: Key) {
  claim if part is not :melody { @keeps_melody(old self) }
  claim @keeps_other_keys(old self, key) and @melody_voices() <= (old self).melody_voices()
  claim @adds_to_melody(
    old self,
    event => event.at == at and event.action is :stop and event.note.key == key,
  )

  @stop_where(at, note => note.part == part and note.key == key)
}

pub fn Voices.stop_where(edit self, at: Frame, should_stop: pure fn(Note) -> Bool) {
  claim @melody_voices() <= (old self).melody_voices()
  claim @adds_to_melody(
    old self,
    event => event.at == at
      and event.action is :stop
      and should_stop(event.note)
      and (old @playing).has(event.note),
  )
  claim every voice in 0..max_voices { @playing[voice] == kept(old @playing[voice], should_stop) }
  claim every voice in 0..max_voices {
    @playing[voice] != old @playing[voice] or @keeps(old self, voice)
  }

  claim if every note: Note { note.part is not :melody or not should_stop(note) } {
    @keeps_melody(old self)
  }

  for voice in 0..@count {
    invariant every done in 0..voice { @playing[done] == kept(old @playing[done], should_stop) }

    if @playing[voice] is some(note) and should_stop(note) { @silence(at, voice) }
  }
}

spec fn kept(slot: Note?, should_stop: pure fn(Note) -> Bool) -> Note? {
  if slot is some(note) and should_stop(note) { none } else { slot }
}

fn Voices.silence(edit self, at: Frame, voice: Voice) {
  claim if not (old @playing[voice] is some(note) and note.part is :melody) {
    @keeps_melody(old self)
  }

  note = @playing[voice].take() else return
  @changed_at[voice] = at
  @events.push(NoteEvent { at, action: :stop, voice, note })
}

// Returns the voice that has been free for longest, so that the others' last notes can die away.
fn Voices.free_voice(self) -> Voice? {
  claim if result is some(voice) {
    @playing[voice] is none
  } else {
    every voice in 0..@count { @playing[voice] is not none }
  }

  var best: Voice? = none
  for voice in 0..@count {
    if @playing[voice] is not none { continue }
    if best is some(other) and @changed_at[other] <= @changed_at[voice] { continue }
    best = voice
  }

  best
}

// The bass and the harmony only ever have one stroke sounding, so they have no older note to give.
pub spec fn may_give_way(part: Part, taker: Part) -> Bool {
  part.rank < taker.rank or (part == taker and taker is :melody | :drums)
}

// Returns the voice with the oldest note of the lowest part, unless that part outranks the taker.
// A tie goes by key, since a voice's number depends on what the other parts have played.
fn Voices.voice_to_take(self, at: Frame, taker: Part) -> Voice? {
  claim if result is some(voice) {
    @playing[voice] is some(note) and may_give_way(note.part, taker)
  }

  claim if taker is :melody and @playing[0] is not none { result is not none }
  claim if result is some(voice) and is_melody(@playing[voice]) {
    every other in 0..@count { @playing[other] is none or is_melody(@playing[other]) }
  }

  var best: Voice? = none, best_cost = (0, 0, 0)
  for voice in 0..@count {
    // The melody may take any voice, so its best has the lowest rank so far.
    invariant if best is some(chosen) {
      @playing[chosen] is some(found)
        and found.part.rank == best_cost.0
        and may_give_way(found.part, taker)
    }

    invariant every done in 0..voice {
      if @playing[done] is some(seen) and taker is :melody {
        best is not none and best_cost.0 <= seen.part.rank
      }
    }

    note = @playing[voice] else continue
    since = @changed_at[voice]
    if note.part.rank > taker.rank { continue }

    // The notes of one stroke, or the drums of one step, don't take each other's voices. The
    // player's newest note always sounds.
    if note.part == taker and taker is :bass | :harmony { continue }
    if note.part == taker and taker is :drums and since == at { continue }

    cost = (note.part.rank, Int(since), Int(note.key))
    if best is none or cost < best_cost { (best, best_cost) = (voice, cost) }
  }

  best
}
