// Two ways to say that fills never shift the barline. The first is arithmetic, and shares nothing
// with the code that moves the band on. The second covers every input, by comparing with a model.

part of backingband

// Whether the band is playing, with no change of tempo or style, and no ending, on its way.
spec fn Band.is_steady(self, inputs: [TimedInput]) -> Bool {
  @form.is_steady()
    and inputs.all(
      timed => timed.input is :fill
        | :press(_, _)
        | :release(_)
        | :set_fingering(_)
        | :set_transpose(_)
    )
}

// When the current bar began, in the units of the clock's `exact_time`.
spec fn Band.barline(self) -> Int {
  :playing(position) = @form.transport else return 0
  @clock.exact_time() - (position.tick + 1) * 60 * @clock.rate
}

spec fn Band.bar_length(self) -> Int { @form.header().beats_per_bar * 24 * 60 * @clock.rate }

// Whether the current bar began exactly a whole number of bars after the one that `before` was in.
spec fn Band.keeps_barlines(self, before: Band) -> Bool {
  @form.is_steady()
    and @clock.tempo == before.clock.tempo
    and @bar_length() == before.bar_length()
    and @barline().floor_mod(@bar_length()) == before.barline().floor_mod(before.bar_length())
}

// A band that has no fill button and makes no sound. It has a hand, since a chord can start it.
spec data Timekeeper { clock: BeatClock, form: Form, taps: Taps, hand: Hand, split: Key }

spec fn Band.timekeeper(self) -> Timekeeper {
  Timekeeper { clock: @clock, form: @form.without_fills(), taps: @taps, hand: @hand, split: @split }
}

spec fn without_fills(inputs: [TimedInput]) -> [TimedInput] {
  inputs.filter(timed => timed.input is not :fill)
}

spec fn Timekeeper.after(self, inputs: [TimedInput]) -> Timekeeper {
  last = inputs.last() else return self
  @after(inputs[..inputs.size - 1]).run_until(last.at).given(last)
}

spec fn Timekeeper.given(self, timed: TimedInput) -> Timekeeper {
  opaque
  var next = Timekeeper { ..self, hand: moved(@hand, @split, timed) }
  match timed.input {
    :start(section) if @form.is_running() => next.form.keep_start(:starting(section))
    :start(section) => next = next.started(timed.at, section)
    :start_on_chord(section) if @form.is_running() => {
      next.form.keep_start(:waiting_for_chord(section))
    }
    :start_on_chord(section) => next.form.wait_for_chord(section)
    :ending => next.form.ask_for_ending()
    :stop | :all_off => {
      if @form.waiting_tempo() is some(tempo) { next.clock.set_tempo(tempo) }
      next.form.end_song(:stopped)
    }
    :tap => {
      tapped = next.taps.tap(timed.at)
      if tapped is some(tempo) { next = next.with_tempo(tempo) }
    }
    :set_tempo(tempo) => next = next.with_tempo(tempo)
    :select_style(index) => if index < @form.styles.size {
      next.form.select_style(index)
      if @form.transport is not :playing(_) { next.clock.set_tempo(@form.styles[index].tempo()) }
    }
    :press(_, _) | :release(_) | :set_fingering(_) | :set_transpose(_) | :fill => {}
  }

  next
}

spec fn Timekeeper.with_tempo(self, tempo: Tempo) -> Timekeeper {
  var next = self
  next.clock.set_tempo(tempo)
  next.form.keep_players_tempo()
  next
}

spec fn Timekeeper.started(self, at: Frame, section: Section) -> Timekeeper {
  var next = self
  next.form.start(section)
  next.clock.restart(at)
  next
}

spec fn Timekeeper.run_until(self, until: Frame) -> Timekeeper {
  decreases (@hand.readings_left(), @form.restarts_left(), max(0, until - @clock.next_tick))

  is_ticking = @form.is_running() and @clock.next_tick < until
  if @hand.settles_at() is some(at) and at < until and not (is_ticking and @clock.next_tick < at) {
    @listened(at).run_until(until)
  } else if is_ticking {
    @ticked().run_until(until)
  } else {
    self
  }
}

spec fn Timekeeper.listened(self, at: Frame) -> Timekeeper {
  next = Timekeeper { ..self, hand: @hand.settled(at) }
  if @hand.chord() is not none and @form.transport is :waiting_for_chord(section) {
    next.started(at, section)
  } else {
    next
  }
}

// The clock and the place in the song only ever move on together.
spec fn Timekeeper.ticked(self) -> Timekeeper {
  require @clock.next_tick <= notes.max_frame

  var next = self
  next.clock.advance()
  if @form.has_played_ending() {
    if @form.waiting_tempo() is some(tempo) { next.clock.set_tempo(tempo) }
    next.form.end_song(@form.after_ending)
    if next.form.is_running() { next.clock.restart(@clock.next_tick) }
  } else {
    next.form.advance()
  }

  Timekeeper { ..next, form: next.form.without_fills() }
}

// Stopping on the way, as the band does to take in a fill, makes no difference.
proof fn pausing_changes_nothing(keeper: Timekeeper, pause: Frame, until: Frame) {
  require pause <= until
  decreases (
    keeper.hand.readings_left(),
    keeper.form.restarts_left(),
    max(0, pause - keeper.clock.next_tick),
  )

  claim identical(keeper.run_until(pause).run_until(until), keeper.run_until(until))

  is_ticking = keeper.form.is_running() and keeper.clock.next_tick < pause
  if keeper.hand.settles_at() is some(at)
      and at < pause
      and not (is_ticking and keeper.clock.next_tick < at) {
    pausing_changes_nothing(keeper.listened(at), pause, until)
  } else if is_ticking {
    pausing_changes_nothing(keeper.ticked(), pause, until)
  }
}

// This is only here for its claim. Two bands that are in time stay so, call after call, if their
// inputs differ only in their fills.
fn play_both(
  edit one: Band,
  inputs: [TimedInput],
  edit other: Band,
  other_inputs: [TimedInput],
  until: Frame,
) {
  claim if succeeds
      and identical((old one).timekeeper(), (old other).timekeeper())
      and without_fills(inputs) == without_fills(other_inputs) {
    identical(one.timekeeper(), other.timekeeper())
      and one.transport() == other.transport()
      and one.tempo() == other.tempo()
      and one.style() == other.style()
  }

  one.play(inputs, until)
  other.play(other_inputs, until)
}
