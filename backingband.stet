// A home keyboard's backing band. A Band takes timed inputs and returns timed notes, and a Synth
// turns those into audio. README.md has an example.
//
// This file has the public interface, and what it claims. band/ has the rest of Band's methods,
// which join up the modules in engine/, and rules/ defines the terms that the claims use.

pub module

// `play` claims that it never panics, in place of a `must` line here. With such a line, or a guard
// under another module's that needs a long claim, `stet add` may spend minutes on Band's proofs.

import ./engine/beat { BeatClock, Taps }
import ./engine/chords { is_in_chord }
import ./engine/drummer { Drummer }
import ./engine/form { Form, Standby }
import ./engine/hand { Hand }
import ./engine/notation
import ./engine/notes
import ./engine/player { Player }
import ./engine/style { Drum, Step }
import ./engine/synth
import ./engine/voices { Voices }

part band/block, band/chord_changes, band/inputs, band/keys, band/song
part rules/bending, rules/calls, rules/left_hand, rules/lengths, rules/melody, rules/timing

pub type Frame = notes.Frame
pub type Rate = notes.Rate
pub type Key = notes.Key
pub type Velocity = notes.Velocity
pub type PitchClass = notes.PitchClass
pub type Transpose = notes.Transpose
pub type Part = notes.Part
pub type Note = notes.Note
pub type Voice = notes.Voice
pub type VoiceCount = notes.VoiceCount
pub type Action = notes.Action
pub type NoteEvent = notes.NoteEvent

pub type NoteMask = chords.NoteMask
pub type Chord = chords.Chord
pub type SlashChord = chords.SlashChord
pub type Quality = chords.Quality
pub type Interval = chords.Interval
pub type Fingering = hand.Fingering

pub type Tempo = notes.Tempo
pub type Section = form.Section
pub type Position = form.Position
pub type Transport = form.Transport

pub type Style = style.Style
pub type StyleError = style.StyleError
pub type NotationError = notation.NotationError

pub type Synth = synth.Synth
pub type MistimedNote = synth.MistimedNote

// Turns a style's text into the bytes that `Style.decode` reads. README.md has the notation.
pub fn compile_style(text: Str) -> List<u8> fails NotationError { notation.compile(text) }

// Something that the player does.
pub type Input =
  | press(Key, Velocity)
  | release(Key)
  // Starts the band now. One that's playing ignores it, unless its ending has been asked for or
  // started. The latest start of either kind is then kept, and acts as the ending runs out.
  | start(Section)
  // Starts the band when the left hand next plays a chord.
  | start_on_chord(Section)
  // Plays a drum fill from the next beat to the end of its bar.
  | fill
  // Plays the ending from the next barline, and then stops. It cancels a kept start, as the next
  // two do.
  | ending
  // Stops the band now, and leaves the melody sounding.
  | stop
  // Stops the band and the melody, and forgets which keys are down.
  | all_off
  | tap
  | set_tempo(Tempo)
  // Chooses one of the band's styles by its position. A band that's playing changes at a barline,
  // and keeps its tempo. One that isn't playing, or that stops first, takes the style's.
  | select_style(Size)
  // Applies from the next reading of the left hand's keys, and doesn't cause one.
  | set_fingering(Fingering)
  // Gives the new value, and not a step. A melody note that's held keeps its pitch.
  | set_transpose(Transpose)

pub data TimedInput { at: Frame, input: Input }

pub data Options {
  rate: Rate = 44_100,
  voices: VoiceCount = 16,
  // Keys below this one choose the chord, and the rest play the melody.
  split: Key = 60,
  fingering: Fingering = :full,
  transpose: Transpose = 0,
}

// Why a call of `play` was refused. The number is a position in its list of inputs.
pub type PlayError = until_is_past | mistimed_input(Size) | no_such_style(Size)

PlayError is Shown {
  fn text(self) -> Text {
    match self {
      :until_is_past => "the band has already played past that time"
      :mistimed_input(index) => "input {index} is out of order, or outside the time being played"
      :no_such_style(index) => "input {index} selects a style that the band doesn't have"
    }
  }
}

pub type Band {
  // The first frame that hasn't been played.
  pub readonly now: Frame = 0,
  // The last chord that was recognized, as it was fingered.
  pub readonly chord: Chord? = none,
  // The same chord, with its bass note.
  pub readonly slash_chord: SlashChord? = none,
  pub readonly transpose: Transpose,
  // For each pitch that the melody is sounding, the key that was pressed for it. The transpose may
  // have changed since.
  pressed_for: [Key; 128] = [0; 128],
  split: Key,
  hand: Hand,
  taps: Taps,
  clock: BeatClock,
  form: Form,
  drummer: Drummer = Drummer.new(),
  bass: Player = Player.new(:bass),
  harmony: Player = Player.new(:harmony),
  voices: Voices,
}
  claim @bass.role is :bass and @harmony.role is :harmony
  claim @chord == @slash_chord?.chord
  // Once the left hand has settled on a full chord, that's the band's chord. Its bass note may be
  // from an earlier fingering.
  claim if @hand.settles_at() is none and @hand.chord() is some(held) { @chord == held.chord }
  claim every key: Key {
    if @hand.is_down(key) { key < @split }
  }
  // Each bass or harmony note that's sounding is a note of the current chord, moved by the
  // transpose.
  claim every slot in @voices.playing {
    if slot is some(note) and note.part is :bass | :harmony {
      @chord is some(chord) and is_in_chord(note.key - @transpose, chord)
    }
  }
  // Each of the band's notes has a count of ticks that will stop it.
  claim every slot in @voices.playing {
    if slot is some(note) and note.part is not :melody {
      @form.transport is :playing(_) and @ticks_left(note) > 0
    }
  }
  claim @form.transport is :playing(_) or (@bass.ticks_left == 0 and @harmony.ticks_left == 0)
  // Only a tick changes that count. No input or change of chord can prolong a note.
  claim every method except [play, run_until, tick] { @has_counted(old self, 0) }
  // Only an input can leave a start to be kept.
  claim every method except [play, handle] {
    @form.after_ending is :stopped or @form.after_ending == old @form.after_ending
  }

// Returns a band that's stopped, with the first style selected.
pub fn Band.new(take styles: List<Style>, options: Options = Options {}) -> Band {
  require not styles.is_empty()

  claim result.history().is_empty() and result.voices.count == options.voices
  claim result.split == options.split and result.clock.rate == options.rate
  claim result.transpose == options.transpose

  Band {
    transpose: options.transpose,
    split: options.split,
    hand: Hand.new(options.rate, options.fingering),
    taps: Taps.new(options.rate),
    clock: BeatClock.new(options.rate, styles[0].tempo()),
    form: Form.new(styles),
    voices: Voices.new(options.voices),
  }
}

pub fn Band.tempo(self) -> Tempo { @clock.tempo }

// Returns the position of the style that's in use, in the band's list.
pub fn Band.style(self) -> Size { @form.style }

pub fn Band.transport(self) -> Transport { @form.transport }

pub fn Band.fingering(self) -> Fingering { @hand.fingering }

// Returns the notes that the latest `play` to succeed started and stopped, in order.
pub fn Band.notes(self) -> [NoteEvent] { @voices.events }

// Plays the frames from `now` up to but not including `until`, and leaves the result in `notes`.
// The inputs have to be in order, and inside those frames. A call that fails changes nothing.
pub fn Band.play(edit self, inputs: [TimedInput], until: Frame) fails PlayError {
  spec keeper = (old self).timekeeper()
  spec lowest_key = (old self).lowest_melody_key(inputs)
  spec spare_voices = old @voices.count - (old @voices).melody_voices()
  spec has_room = melody_presses(inputs, lowest_key) <= spare_voices

  claim never panics
  claim terminates
  claim fails == not (old self).accepts(inputs, until)
  claim if fails {
    identical(self, old self)
  } else {
    @history() == (old self).history() + @notes()
  }

  // No note is stopped twice or replaced without a stop, and all_off stops each one that's left.
  claim notes.is_paired(@history())
  claim if succeeds and inputs.last() is some(last) and last.input is :all_off {
    every voice in 0..notes.max_voices { notes.sounding(@history(), voice) is none }
  }

  // The chord and its bass note are the last that the left hand played. If no reading of its keys
  // is a chord, the previous ones stay.
  claim if succeeds {
    @slash_chord == (chord_played(old @hand, @split, inputs, until) else old @slash_chord)
  }

  claim if succeeds {
    identical(@hand, hand_after(old @hand, @split, inputs).rested_until(until))
  }

  // The clock and the place in the song are where they'd be if there had never been a fill.
  claim if succeeds {
    identical(@timekeeper(), keeper.after(without_fills(inputs)).run_until(until))
  }

  // Fills, keys, fingerings and transposes leave the barlines exactly a bar apart, and no tick
  // that's due is left unplayed.
  claim if (old self).is_steady(inputs) { @keeps_barlines(old self) }
  claim if succeeds and @form.is_running() { @clock.next_tick >= until }

  // What's left sounding, apart from the melody, belongs to a band that's playing the current
  // chord, moved by the transpose.
  claim every voice in 0..notes.max_voices {
    if notes.sounding(@history(), voice) is some(note) and note.part is not :melody {
      @transport() is :playing(_)
        and (note.part is :drums
          or (@chord is some(chord) and is_in_chord(note.key - @transpose, chord)))
    }
  }

  // The transpose is the last that was set, whatever else has happened.
  claim if succeeds {
    @transpose == transpose_after(old @transpose, inputs, inputs.size)
  }

  // Only the player's keys and all_off start or stop a melody note.
  claim if succeeds and inputs.all(timed => not touches_keys(timed.input)) {
    @voices.melody_events().is_empty()
  }

  // Each melody event is on the frame of such an input, and each of the right hand's keys sounds,
  // moved by the transpose that's then in force, unless that takes it outside 0 to 127.
  claim if succeeds { @melody_comes_from(old self, inputs, lowest_key) }
  claim if succeeds { @has_sounded_presses(old self, inputs, inputs.size) }
  claim if succeeds { @knows_its_keys(old self, inputs, inputs.size) }

  // Whatever the left hand and the band do, a melody note sounds on until its own key is touched
  // or another asks for its pitch, unless the melody itself asks for more voices than there are.
  claim if succeeds and has_room { @sustains(old self, inputs, lowest_key) }

  // A key that was last let go is silent. With the same room, one that was last pressed sounds on.
  claim if succeeds { @has_stopped_releases(inputs) }
  claim if succeeds and has_room { @holds_presses(old self, inputs, inputs.size, lowest_key) }

  claim if succeeds { @now == until }
  claim @voices.count == old @voices.count and @split == old @split
  claim every event in @notes() { event.voice < @voices.count }

  @check(inputs, until)

  @voices.clear_events()
  for index, timed in inputs {
    invariant if index > 0 and inputs[index - 1].input is :all_off { @is_idle() and @is_silent() }
    invariant identical(@hand, hand_after(old @hand, @split, inputs[..index]))
    invariant @slash_chord
      == if index == 0 {
        old @slash_chord
      } else {
        chord_played(old @hand, @split, inputs[..index - 1], inputs[index - 1].at)
          else old @slash_chord
      }

    invariant identical(
      @timekeeper().run_until(inputs.get(index)?.at else until),
      keeper.after(without_fills(inputs[..index])).run_until(inputs.get(index)?.at else until),
    )
    invariant if (old self).is_steady(inputs) { @keeps_barlines(old self) }
    invariant lowest_key == 0 or (lowest_key == @split and @form.plays_on())
    invariant @transpose == transpose_after(old @transpose, inputs, index)
    invariant @melody_comes_from(old self, inputs, lowest_key)
    invariant @has_sounded_presses(old self, inputs, index)
    invariant @knows_its_keys(old self, inputs, index)
    invariant @voices.melody_voices()
      <= (old @voices).melody_voices() + melody_presses(inputs[..index], lowest_key)
    invariant if has_room { @sustains(old self, inputs, lowest_key) }
    invariant if has_room { @holds_presses(old self, inputs, index, lowest_key) }
    invariant @has_stopped_releases(inputs[..index])

    // The band stops at a fill's frame to take it in, where the timekeeper runs straight past.
    proof pausing_changes_nothing(
      keeper.after(without_fills(inputs[..index])),
      timed.at,
      inputs.get(index + 1)?.at else until,
    )
    @run_until(timed.at)
    @handle(timed.at, timed.input)
  }

  @run_until(until)
  @now = until
}
