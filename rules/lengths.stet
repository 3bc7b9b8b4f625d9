// The terms in which Band's claims say that its notes end on time.

part of backingband

// How many more ticks one of the band's notes may last.
spec fn Band.ticks_left(self, note: Note) -> Int {
  match note.part {
    :bass => @bass.ticks_left
    :harmony => @harmony.ticks_left
    :drums => @drummer.ticks_left_on(note.key)
    :melody => 0
  }
}

// Whether each of the band's notes that has sounded since `before` is this much nearer its end.
spec fn Band.has_counted(self, before: Band, ticks: Int) -> Bool {
  @voices.follows(before.voices) and every voice, slot in @voices.playing {
    if slot is some(note) and note.part is not :melody and @voices.keeps(before.voices, voice) {
      @ticks_left(note) == before.ticks_left(note) - ticks
    }
  }
}

// Whether the strokes and drums of a step have their full lengths still to go.
spec fn Band.has_begun(self, step: Step) -> Bool {
  steps_per_beat = @form.header().steps_per_beat
  (if step.bass is some(stroke) { @bass.ticks_left * steps_per_beat == stroke.length * 24 })
    and (if step.harmony is some(stroke) {
      @harmony.ticks_left * steps_per_beat == stroke.length * 24
    })
    and every drum: Drum {
      if step.drums & drum.bit() != 0 { @drummer.ticks_left_on(drum.key) == drum.ticks }
    }
}
