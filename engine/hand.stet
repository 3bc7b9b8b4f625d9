// Follows the keys under the left hand, and waits for them to settle before it reads a chord.

import ./chords { Chord, NoteMask, bit_of }
import ./notes { Frame, Key, Rate }

// The fingers of one chord land within this long of each other.
const press_wait_ms = 40

// A hand lifts more slowly than it lands, and the keys that it leaves last aren't meant as a chord.
const release_wait_ms = 120

type Wait = idle | after_press(Size) | after_release(Size)

pub type Hand {
  rate: Rate,
  // The keys that are down, with a mask for each octave.
  octaves: [NoteMask; 11] = [0; 11],
  wait: Wait = :idle,
}

pub fn Hand.new(rate: Rate) -> Hand { Hand { rate } }

pub fn Hand.press(edit self, at: Frame, key: Key) {
  @octaves[key / 12] |= bit_of(key)
  @wait = :after_press(at + @rate * press_wait_ms / 1000)
}

pub fn Hand.release(edit self, at: Frame, key: Key) {
  if @octaves[key / 12] & bit_of(key) == 0 { return }
  @octaves[key / 12] ^= bit_of(key)

  // Letting go of the last chord mustn't delay the one that's just been pressed.
  if @wait is :after_press(_) { return }
  @wait = :after_release(at + @rate * release_wait_ms / 1000)
}

pub fn Hand.forget(edit self) {
  @octaves = [0; 11]
  @wait = :idle
}

// Returns when `settle` should be called, if the keys have changed since it last was.
pub fn Hand.settles_at(self) -> Size? {
  match @wait {
    :idle => none
    :after_press(at) | :after_release(at) => at
  }
}

// Ends the wait, and returns the chord that the keys make, if any.
pub fn Hand.settle(edit self) -> Chord? {
  @wait = :idle
  @chord()
}

pub fn Hand.chord(self) -> Chord? {
  var held: NoteMask = 0, lowest_octave: NoteMask = 0
  for octave in reverse @octaves {
    held |= octave
    if octave != 0 { lowest_octave = octave }
  }

  if lowest_octave == 0 { return none }
  chords.recognize(held, lowest_octave.trailing_zeros())
}
