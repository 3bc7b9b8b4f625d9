// Takes a Band through one call of `play`: its inputs, and the readings and ticks between them.

part of backingband

fn Band.check(self, inputs: [TimedInput], until: Frame) fails PlayError {
  claim succeeds == @accepts(inputs, until)
  claim fails
    or inputs.all(
      timed => not (timed.input is :select_style(chosen) and chosen >= @form.styles.size)
    )

  if until < @now { fail :until_is_past }

  var earliest = @now
  for index, timed in inputs {
    if not (earliest <= timed.at < until) { fail :mistimed_input(index) }
    earliest = timed.at
    if timed.input is :select_style(chosen) and chosen >= @form.styles.size {
      fail :no_such_style(index)
    }
  }
}

// Does everything that falls due before a frame. A chord that settles on a tick is read first.
fn Band.run_until(edit self, until: Frame) {
  claim if (old self).is_idle() { identical(self, old self) }
  claim if @form.is_running() { @clock.next_tick >= until }
  claim if (old @form).plays_on() { @form.plays_on() }
  claim if (old @form).is_steady() { @keeps_barlines(old self) }
  claim @slash_chord == ((old @hand).chord_read_before(until) else old @slash_chord)
  claim identical(@hand, (old @hand).rested_until(until))
  claim identical(@timekeeper(), (old self).timekeeper().run_until(until))
  claim @voices.keeps_melody(old @voices)

  loop {
    decreases (@hand.readings_left(), @form.restarts_left(), max(0, until - @clock.next_tick))
    invariant identical(@hand.rested_until(until), (old @hand).rested_until(until))
    invariant identical(@timekeeper().run_until(until), (old self).timekeeper().run_until(until))
    invariant (@hand.chord_read_before(until) else @slash_chord)
      == ((old @hand).chord_read_before(until) else old @slash_chord)

    tick_at: Size = if @form.is_running() { @clock.next_tick } else { until }
    if @hand.settles_at() is some(at) and at <= tick_at and at < until {
      @read_chord(at)
    } else if tick_at < until {
      @tick(tick_at)
    } else {
      return
    }
  }
}
