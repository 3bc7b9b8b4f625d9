// Follows the keys under the left hand, and waits for them to settle before it reads a chord.

import ./chords { Chord, NoteMask, SlashChord, bit_of }
import ./easy
import ./notes { Frame, Key, Rate }

// How the left hand's keys choose a chord.
pub type Fingering =
  // A chord takes three or more of its notes.
  | full
  // One or two keys can make a chord too.
  | easy
  // As in full, but the lowest key chooses the bass note.
  | on_bass

// The fingers of one chord land within this long of each other.
const press_wait_ms = 40

// A hand lifts more slowly than it lands, and the keys that it leaves last aren't meant as a chord.
const release_wait_ms = 120

type Wait = idle | after_press(Size) | after_release(Size)

// There's a mask for each octave. The last octave only has eight keys.
type Keys = [NoteMask; 11] where it[10] < 1 << 8

const no_keys: Keys = [0; 11]

pub type Hand {
  rate: Rate,
  pub readonly fingering: Fingering,
  held: Keys = no_keys,
  // The keys that have gone down during this wait, even if they've come up again.
  struck: Keys = no_keys,
  // The latest keys to go down during one wait and still be down at its end.
  grip: Keys = no_keys,
  wait: Wait = :idle,
}
  claim @wait is :after_press(_) or @struck == no_keys
  // Once the hand has begun to let go of its grip, only a press can give it another.
  claim every method except [press] {
    if (old self).has_let_go() { @has_let_go() }
  }

pub fn Hand.new(rate: Rate, fingering: Fingering) -> Hand { Hand { rate, fingering } }

pub fn Hand.set_fingering(edit self, fingering: Fingering) { @fingering = fingering }

spec fn has_key(keys: Keys, key: Key) -> Bool { (keys[key / 12] >> (key % 12)) & 1 == 1 }

pub spec fn Hand.is_down(self, key: Key) -> Bool { has_key(@held, key) }

spec fn Hand.was_struck(self, key: Key) -> Bool { has_key(@struck, key) }

spec fn Hand.is_in_grip(self, key: Key) -> Bool { has_key(@grip, key) }

// Whether the next reading counts this key.
spec fn Hand.reads(self, key: Key) -> Bool { @is_down(key) or @was_struck(key) }

// Whether no press is waiting to be read, and the latest grip, if there is one, isn't all down.
spec fn Hand.has_let_go(self) -> Bool {
  @wait is not :after_press(_)
    and (@grip == no_keys or any key: Key { @is_in_grip(key) and not @is_down(key) })
}

// The chord that these keys would make in full fingering.
spec fn Hand.full_chord(self) -> Chord? { chord_of(@held_or_struck(), may_be_easy: false) }

pub fn Hand.press(edit self, at: Frame, key: Key) {
  claim every other: Key {
    @is_down(other) == (other == key or (old self).is_down(other))
  }

  claim every other: Key {
    @was_struck(other) == (other == key or (old self).was_struck(other))
  }

  // The wait is 40 ms. It's spelled out, so that a slip in `press_wait_ms` can't change the claim.
  claim @settles_at() == at + @rate * 40 / 1000

  @held[key / 12] |= bit_of(key)
  @struck[key / 12] |= bit_of(key)
  @wait = :after_press(at + @rate * press_wait_ms / 1000)
}

pub fn Hand.release(edit self, at: Frame, key: Key) {
  claim every other: Key {
    @is_down(other) == (other != key and (old self).is_down(other))
  }

  claim @struck == old @struck
  claim if not (old self).is_down(key) { identical(self, old self) }
  claim if @is_in_grip(key) and old @wait is not :after_press(_) { @has_let_go() }

  if @held[key / 12] & bit_of(key) == 0 { return }
  @held[key / 12] ^= bit_of(key)

  // Letting go of the last chord mustn't delay the one that's just been pressed.
  if @wait is :after_press(_) { return }
  @wait = @release_wait(at)
}

pub fn Hand.forget(edit self) {
  claim @has_no_chord()

  @held = no_keys
  @struck = no_keys
  @grip = no_keys
  @wait = :idle
}

// Returns when `settle` should be called, if the keys have changed since it last was.
pub fn Hand.settles_at(self) -> Size? {
  match @wait {
    :idle => none
    :after_press(at) | :after_release(at) => at
  }
}

// How many more times the keys will be read, at most, if they stay as they are.
pub fn Hand.readings_left(self) -> Size {
  if @wait is :idle { 0 } else if @wait is :after_release(_) { 1 } else { 2 }
}

// Ends the wait, and returns the chord that the keys make, if any.
pub fn Hand.settle(edit self, at: Frame) -> SlashChord? {
  claim result == (old self).chord()
  claim if (old self).has_no_chord() { @has_no_chord() }
  claim if @settles_at() is none and @chord() is not none { @chord() == result }
  claim if (old self).settles_at() is not none { @readings_left() < (old self).readings_left() }

  // The keys that went down during this wait and are still down are the new grip, if there are any.
  spec makes_grip = any key: Key { (old self).was_struck(key) and (old self).is_down(key) }
  claim if makes_grip {
    every key: Key {
      @is_in_grip(key) == ((old self).was_struck(key) and @is_down(key))
    }
  } else {
    @grip == old @grip
  }

  chord = @chord()
  grip = @held_and_struck()
  prove (grip != no_keys) == (lowest_key(grip) is not none)
  if grip != no_keys { @grip = grip }

  // If a key was only brushed, the keys that stay down get the last word.
  @wait = if @wait is :after_release(_) or @held_or_struck() == @held {
    :idle
  } else {
    @release_wait(at)
  }

  @struck = no_keys
  chord
}

pub spec fn Hand.settled(self, at: Frame) -> Hand {
  var next = self
  _ = next.settle(at)
  next
}

// The hand after each reading that's due before `until`, if its keys stay as they are.
pub spec fn Hand.rested_until(self, until: Frame) -> Hand {
  decreases @readings_left()

  if @settles_at() is some(at) and at < until { @settled(at).rested_until(until) } else { self }
}

// The last chord that those readings find.
pub spec fn Hand.chord_read_before(self, until: Frame) -> SlashChord? {
  decreases @readings_left()
  claim if @has_no_chord() { result is none }

  if @settles_at() is some(at) and at < until {
    @settled(at).chord_read_before(until) else @chord()
  } else {
    none
  }
}

// Whether neither the whole handful nor the keys that are still down make a chord.
pub spec fn Hand.has_no_chord(self) -> Bool {
  @chord() is none and chord_of(@held, @fingering is :easy) is none
}

// A quick stab counts as a chord even though its keys are already up.
pub fn Hand.chord(self) -> SlashChord? {
  // A handful is judged whole. A chord has every key that's down, or went down during this wait,
  // apart from those that mark an easy chord's quality.
  claim if result?.chord is some(chord) {
    every key: Key {
      if @reads(key) {
        fingered_notes(chord, @fingering is :easy) & bit_of(key) != 0
      }
    }
  }

  // A full chord is the same in every fingering, and letting go of a grip gives no other kind.
  claim if @full_chord() is not none or @fingering is not :easy or @has_let_go() {
    result?.chord == @full_chord()
  }

  // The bass note is the lowest key's in on-bass fingering, and otherwise the root.
  claim if result is some(slash) and @fingering is not :on_bass {
    slash.bass_note == slash.chord.root
  }

  claim if result is some(slash) and @fingering is :on_bass {
    any key: Key {
      @reads(key) and key % 12 == slash.bass_note and every lower in 0..key { not @reads(lower) }
    }
  }

  keys = @held_or_struck()
  chord = try chord_of(keys, @allows_easy_chord())
  bass_note = if @fingering is :on_bass { (try lowest_key(keys)) % 12 } else { chord.root }
  chords.with_bass(chord, bass_note)
}

// Any lone key is an easy chord, so what a lifting hand leaves behind mustn't be taken for one.
fn Hand.allows_easy_chord(self) -> Bool {
  @fingering is :easy and match @wait {
    :after_press(_) => true
    :after_release(_) => @held == @grip
    :idle => false
  }
}

// The notes that a hand may play to ask for a chord.
spec fn fingered_notes(chord: Chord, may_be_easy: Bool) -> NoteMask {
  if may_be_easy { chord.notes() | easy.marks(chord.root) } else { chord.notes() }
}

fn Hand.held_or_struck(self) -> Keys {
  claim every key: Key { has_key(result, key) == @reads(key) }

  @merge_keys((held, struck) => held | struck)
}

fn Hand.held_and_struck(self) -> Keys {
  claim every key: Key { has_key(result, key) == (@is_down(key) and @was_struck(key)) }

  @merge_keys((held, struck) => held & struck)
}

// Merges the held keys with the struck ones, an octave at a time.
inline fn Hand.merge_keys(self, merge: pure fn(NoteMask, NoteMask) -> NoteMask) -> Keys {
  claim every octave in 0..result.size { result[octave] == merge(@held[octave], @struck[octave]) }

  var keys = @held
  for octave in 0..keys.size {
    invariant keys[10] < 1 << 8  // This saves a guard at run time.

    keys[octave] = merge(@held[octave], @struck[octave])
  }

  keys
}

fn Hand.release_wait(self, at: Frame) -> Wait {
  :after_release(at + @rate * release_wait_ms / 1000)
}

// Keys that make a full chord always make that one.
fn chord_of(keys: Keys, may_be_easy: Bool) -> Chord? {
  claim if result is some(chord) {
    every octave in keys { octave & ~fingered_notes(chord, may_be_easy) == 0 }
  }

  lowest = try lowest_key(keys)
  held = notes_of(keys)
  full = chords.recognize(held, lowest % 12)
  if full is none and may_be_easy {
    easy.recognize(held, lowest, try highest_key(keys))
  } else {
    full
  }
}

fn notes_of(keys: Keys) -> NoteMask {
  claim every octave in keys { octave & ~result == 0 }

  var all_octaves: NoteMask = 0
  for octave in keys { all_octaves |= octave }
  all_octaves
}

fn lowest_key(keys: Keys) -> Key? {
  claim (result is none) == (keys == no_keys)
  claim if result is some(key) {
    has_key(keys, key) and every lower in 0..key { not has_key(keys, lower) }
  }

  octave = try keys.find_where(mask => mask != 0)
  12 * octave + keys[octave].trailing_zeros()
}

fn highest_key(keys: Keys) -> Key? {
  octave = try keys.find_last_where(mask => mask != 0)
  12 * octave + 31 - keys[octave].leading_zeros()
}
