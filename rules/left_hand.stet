// The terms in which Band's claims say which chords the left hand has played. They follow the keys
// below the split, the fingering and all_off, and know nothing of the melody or the band.

part of backingband

// The last chord that's recognized before `until`. It's none if no reading of the keys is a chord.
spec fn chord_played(hand: Hand, split: Key, inputs: [TimedInput], until: Frame) -> SlashChord? {
  since_last = hand_after(hand, split, inputs).chord_read_before(until)
  last = inputs.last() else return since_last
  since_last else chord_played(hand, split, inputs[..inputs.size - 1], last.at)
}

spec fn hand_after(hand: Hand, split: Key, inputs: [TimedInput]) -> Hand {
  last = inputs.last() else return hand
  moved(hand_after(hand, split, inputs[..inputs.size - 1]).rested_until(last.at), split, last)
}

spec fn moved(hand: Hand, split: Key, timed: TimedInput) -> Hand {
  var next = hand
  match timed.input {
    :press(key, _) if key < split => next.press(timed.at, key)
    :release(key) => next.release(timed.at, key)
    :all_off => next.forget()
    :set_fingering(fingering) => next.set_fingering(fingering)
    else => {}
  }

  next
}
