// Starts a song, plays it a tick at a time, and ends it.

part of backingband

fn Band.start(edit self, at: Frame, section: Section) {
  proved require not @form.is_running()

  claim identical(@timekeeper(), (old self).timekeeper().started(at, section))

  @form.start(section)
  @clock.restart(at)
}

fn Band.tick(edit self, at: Frame) {
  require at == @clock.next_tick
  proved require @form.is_running()

  // Each note is a tick nearer its end, and those of a new step get the lengths in the style.
  claim @has_counted(old self, 1)
  claim if @form.step() is some(step) { @has_begun(step) }

  // No note ends early, unless a new step replaces it or takes its voice, or the song ends.
  claim if @form.transport is :playing(_) and @form.step() is none {
    every voice, slot in old @voices.playing {
      if slot is some(note) and (old self).ticks_left(note) > 1 {
        @voices.keeps(old @voices, voice)
      }
    }
  }

  // An ending is played to its last tick. Only then does a kept start act, and that uses it up.
  claim if (old @form).has_played_ending() {
    @form.transport == old @form.after_ending and @form.after_ending is :stopped
  } else {
    @form.transport is :playing(_)
      and @form.after_ending == old @form.after_ending
      and @tempo() == (old self).tempo()
      and if old @form.transport is :playing(last) and last.section is :ending {
        @form.continues_ending(old @form)
      }
  }

  claim if @form.transport is :starting(_) { @clock.next_tick == at } else { @clock.next_tick > at }
  claim if (old @form).plays_on() { @form.plays_on() }
  claim if (old @form).is_steady() { @keeps_barlines(old self) }
  claim identical(@timekeeper(), (old self).timekeeper().ticked())
  claim @hand.readings_left() == (old @hand).readings_left()
  claim @voices.keeps_melody(old @voices)

  @clock.advance()
  if @form.has_run_out() { return @end_song(at, @form.after_ending) }

  @form.advance()
  prove identical(@form.without_fills(), (old self).timekeeper().ticked().form)

  @drummer.count_tick(edit @voices, at)
  @bass.count_tick(edit @voices, at)
  @harmony.count_tick(edit @voices, at)
  if @form.step() is some(step) { @play_step(at, step) }
}

// Old notes end before new ones start, and the parts start in order of rank, so that no note takes
// a voice only to lose it on the same tick.
fn Band.play_step(edit self, at: Frame, step: Step) {
  proved require @form.transport is :playing(_)

  claim @has_begun(step)
  claim @voices.keeps_melody(old @voices)

  sounding = @sounding_chord()
  ticks = @form.ticks_per_step()
  is_on_beat = @form.is_on_beat()
  if step.bass is some(stroke) { @bass.begin(edit @voices, at, stroke, ticks, is_on_beat) }
  if step.harmony is some(stroke) { @harmony.begin(edit @voices, at, stroke, ticks, is_on_beat) }

  if step.bass is not none and sounding is some(chord) { @bass.sound(edit @voices, at, chord) }
  @drummer.strike(edit @voices, at, step)
  if step.harmony is not none and sounding is some(chord) {
    @harmony.sound(edit @voices, at, chord)
  }
}

// Ends the song, for a stop or an ending that has run out. If `next` begins another, its first tick
// is on this frame.
fn Band.end_song(edit self, at: Frame, next: Standby) {
  claim if next is :stopped {
    identical(@timekeeper(), (old self).timekeeper().given(TimedInput { at, input: :stop }))
  }

  claim @voices.keeps_melody(old @voices)
  claim every voice, slot in @voices.playing { slot is none or slot == old @voices.playing[voice] }

  // The tempo comes first, since no style is left waiting once the form has ended the song.
  if @form.waiting_tempo() is some(tempo) { @clock.set_tempo(tempo) }
  @form.end_song(next)
  if @form.is_running() { @clock.restart(at) }

  @drummer = Drummer.new()
  @bass = Player.new(:bass)
  @harmony = Player.new(:harmony)
  @voices.stop_where(at, note => note.part != :melody)
}
