// The terms in which Band's claims say which calls are accepted, and what state they leave.

part of backingband

spec fn Band.accepts(self, inputs: [TimedInput], until: Int) -> Bool {
  @now <= until and every i, timed in inputs {
    @now <= timed.at < until
      and (i == 0 or inputs[i - 1].at <= timed.at)
      and not (timed.input is :select_style(chosen) and chosen >= @form.styles.size)
  }
}

// Every event that the band has ever returned.
spec fn Band.history(self) -> [NoteEvent] { @voices.earlier_events + @voices.events }

spec fn Band.is_idle(self) -> Bool { not @form.is_running() and @hand.settles_at() is none }

spec fn Band.is_ending(self) -> Bool { @form.is_running() and not @form.plays_on() }

spec fn Band.is_silent(self) -> Bool {
  every slot in @voices.playing { slot is none }
}
