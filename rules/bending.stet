// The terms in which Band's claims say what a change of chord or transpose does to the notes.

part of backingband

// Whether each bass or harmony note that's sounding is a note of this chord.
spec fn is_playing_in(voices: Voices, chord: Chord?) -> Bool {
  every slot in voices.playing {
    if slot is some(note) and note.part is :bass | :harmony {
      chord is some(played) and is_in_chord(note.key, played)
    }
  }
}

// Whether each bass or harmony note that its stroke also has in this chord has been left alone.
// The bass may have taken a harmony note's voice, if the harmony had none to spare.
spec fn holds_shared_notes(
  bass: Player,
  harmony: Player,
  before: Voices,
  after: Voices,
  chord: SlashChord,
) -> Bool {
  every voice, slot in before.playing {
    if slot is some(note) and not after.keeps(before, voice) {
      match note.part {
        :bass => not bass.has_key(chord, note.key)
        :harmony => not harmony.has_key(chord, note.key)
          or (after.playing[voice]?.part == :bass and has_nothing_to_spare(before, after))
        :drums | :melody => true
      }
    }
  }
}

// Whether every voice is in use, and the harmony has started nothing since `before`.
spec fn has_nothing_to_spare(before: Voices, after: Voices) -> Bool {
  after.is_full() and every voice, slot in after.playing {
    if slot is some(note) and note.part is :harmony { after.keeps(before, voice) }
  }
}
