// A home keyboard's backing band.

pub module

import ./engine/beat
import ./engine/chords
import ./engine/hand { Hand }
import ./engine/notation
import ./engine/notes
import ./engine/style
import ./engine/voices { Voices }

pub type Frame = notes.Frame
pub type Rate = notes.Rate
pub type Key = notes.Key
pub type Velocity = notes.Velocity
pub type PitchClass = notes.PitchClass
pub type Part = notes.Part
pub type Note = notes.Note
pub type Voice = notes.Voice
pub type VoiceCount = notes.VoiceCount
pub type Action = notes.Action
pub type NoteEvent = notes.NoteEvent

pub type Chord = chords.Chord
pub type Quality = chords.Quality
pub type Interval = chords.Interval

pub type Tempo = beat.Tempo
pub type Style = style.Style
pub type StyleError = style.StyleError
pub type NotationError = notation.NotationError

// Turns a style's text into the bytes that `Style.decode` reads. README.md has the notation.
pub fn compile_style(text: Str) -> List<u8> fails NotationError { notation.compile(text) }

// Something that the player does.
pub type Input =
  | press(Key, Velocity)
  | release(Key)
  // Stops every note, including the melody's, and forgets which keys are down.
  | all_off

pub data TimedInput { at: Frame, input: Input }

pub data Options {
  rate: Rate = 44_100,
  voices: VoiceCount = 16,
  // Keys below this one choose the chord, and the rest play the melody.
  split: Key = 60,
}

// Why a call of `play` was refused. The number is a position in its list of inputs.
pub type PlayError = until_is_past | mistimed_input(Size)

PlayError is Shown {
  fn text(self) -> Text {
    match self {
      :until_is_past => "the band has already played past that time"
      :mistimed_input(index) => "input {index} is out of order, or outside the time being played"
    }
  }
}

pub type Band {
  // The first frame that hasn't been played.
  pub readonly now: Frame = 0,
  // The last chord that was recognized.
  pub readonly chord: Chord? = none,
  split: Key,
  hand: Hand,
  voices: Voices,
}

pub fn Band.new(options: Options = Options {}) -> Band {
  Band { split: options.split, hand: Hand.new(options.rate), voices: Voices.new(options.voices) }
}

// Plays the frames from `now` up to but not including `until`, and leaves the result in `notes`.
// The inputs have to be in order, and inside those frames. A call that fails changes nothing.
pub fn Band.play(edit self, inputs: [TimedInput], until: Frame) fails PlayError {
  @check(inputs, until)

  @voices.clear_events()
  for timed in inputs {
    @run_until(timed.at)
    @handle(timed.at, timed.input)
  }

  @run_until(until)
  @now = until
}

// Returns the notes that the latest `play` started and stopped, in order.
pub fn Band.notes(self) -> [NoteEvent] { @voices.events }

fn Band.check(self, inputs: [TimedInput], until: Frame) fails PlayError {
  if until < @now { fail :until_is_past }

  var earliest = @now
  for index, timed in inputs {
    if not (earliest <= timed.at < until) { fail :mistimed_input(index) }
    earliest = timed.at
  }
}

fn Band.handle(edit self, at: Frame, input: Input) {
  match input {
    :press(key, velocity) => @press(at, key, velocity)
    :release(key) => {
      @hand.release(at, key)
      @voices.stop(at, :melody, key)
    }
    :all_off => {
      @hand.forget()
      @voices.stop_where(at, _ => true)
    }
  }
}

fn Band.press(edit self, at: Frame, key: Key, velocity: Velocity) {
  if key < @split {
    @hand.press(at, key)
  } else {
    @voices.start(at, Note { part: :melody, key, velocity })
  }
}

// Does everything that falls due before a frame.
fn Band.run_until(edit self, until: Frame) {
  if @hand.settles_at() is some(at) and at < until { @read_chord() }
}

fn Band.read_chord(edit self) { @chord = @hand.settle() else return }
