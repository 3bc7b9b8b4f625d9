// Moves the bass and harmony when a chord is read or the transpose is set.

part of backingband

// The chord that the bass and harmony play.
fn Band.sounding_chord(self) -> SlashChord? { @slash_chord?.moved_by(@transpose) }

fn Band.read_chord(edit self, at: Frame) {
  // Keys that aren't a chord change nothing but the wait for them, and a chord is always taken up.
  claim if (old @hand).chord() is some(held) {
    @slash_chord == held
  } else {
    identical(self, Band { ..old self, hand: @hand })
  }

  // A new chord doesn't disturb the notes that it shares with the last.
  claim if @sounding_chord() is some(chord) {
    holds_shared_notes(@bass, @harmony, old @voices, @voices, chord)
  }

  claim identical(@hand, (old @hand).settled(at))
  claim if (old @form).plays_on() { @form.plays_on() }
  claim if (old @form).is_steady() { @keeps_barlines(old self) }
  claim identical(@timekeeper(), (old self).timekeeper().listened(at))
  claim if (old @hand).settles_at() is not none {
    @hand.readings_left() < (old @hand).readings_left()
  }

  claim @voices.keeps_melody(old @voices)

  before = @sounding_chord()
  slash = @hand.settle(at) else return
  (@chord, @slash_chord) = (slash.chord, slash)
  change_chord(@bass, @harmony, edit @voices, at, before, slash.moved_by(@transpose))

  if @form.transport is :waiting_for_chord(section) { @start(at, section) }
}

fn Band.set_transpose(edit self, at: Frame, transpose: Transpose) {
  claim if @sounding_chord() is some(chord) {
    holds_shared_notes(@bass, @harmony, old @voices, @voices, chord)
  }

  claim if (transpose - old @transpose) % 12 == 0 { identical(@voices, old @voices) }
  claim @voices.keeps_melody(old @voices)

  before = @sounding_chord()
  @transpose = transpose
  slash = @slash_chord else return
  change_chord(@bass, @harmony, edit @voices, at, before, slash.moved_by(transpose))
}

// Moves the strokes that are under way. It takes the parts and not the Band, whose claims don't
// hold again until it returns.
fn change_chord(
  bass: Player,
  harmony: Player,
  edit voices: Voices,
  at: Frame,
  before: SlashChord?,
  after: SlashChord,
) {
  proved require bass.role is :bass and harmony.role is :harmony
  proved require is_playing_in(voices, before?.chord)

  claim is_playing_in(voices, after.chord)
  claim holds_shared_notes(bass, harmony, old voices, voices, after)
  claim voices.follows(old voices) and voices.keeps_melody(old voices)
  claim if before == after { identical(voices, old voices) }

  // The only new notes are those of a stroke that has some time left.
  claim every voice, slot in voices.playing {
    if slot is some(note) and slot != old voices.playing[voice] {
      (note.part is :bass and bass.ticks_left > 1)
        or (note.part is :harmony and harmony.ticks_left > 1)
    }
  }

  if before == after { return }
  moves_harmony = before?.chord != after.chord

  // Old notes end before new ones start, so that the bass takes no voice that it doesn't need.
  bass.let_go(edit voices, at, after)
  if moves_harmony { harmony.let_go(edit voices, at, after) }
  prove holds_shared_notes(bass, harmony, old voices, voices, after)
  bass.bend(edit voices, at, after)
  prove holds_shared_notes(bass, harmony, old voices, voices, after)
  if moves_harmony { harmony.bend(edit voices, at, after) }
}
