// The terms in which Band's claims say which notes a change of chord leaves alone.

part of backingband

// Whether each bass or harmony note that its stroke also has in this chord has been left alone.
// The bass may have taken a harmony note's voice, if the harmony had none to spare.
spec fn Band.holds_shared_notes(self, before: Band, chord: SlashChord) -> Bool {
  every voice, slot in before.voices.playing {
    if slot is some(note) and not @voices.keeps(before.voices, voice) {
      match note.part {
        :bass => not @bass.has_key(chord, note.key)
        :harmony => not @harmony.has_key(chord, note.key)
          or (@voices.playing[voice]?.part == :bass and @has_nothing_to_spare(before))
        :drums | :melody => true
      }
    }
  }
}

// Whether every voice is in use, and the harmony has started nothing since `before`.
spec fn Band.has_nothing_to_spare(self, before: Band) -> Bool {
  @voices.is_full() and every voice, slot in @voices.playing {
    if slot is some(note) and note.part is :harmony { @voices.keeps(before.voices, voice) }
  }
}
