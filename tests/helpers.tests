// What the hand-written tests share: small styles, inputs, and ways to list what a band did. The
// bands that are made here count in milliseconds.

import backingband {
  Band, Fingering, Frame, Input, NoteEvent, Options, Part, Style, TimedInput, Transpose, VoiceCount,
  compile_style,
}
import ../styles

// A beat of this style lasts 600.
pub const march = """
  tempo 100
  beats 2
  steps 1
  intro
  rim     x.
  main
  kick    X.
  hat     .x
  bass    1v
  harmony x-
  fill
  snare   xx
  ending
  low_tom x.
  bass    8-
  """

// The march, with no drums in its main pattern, a long bass note, and a harmony on each beat.
const duo = march.replace("kick    X.\nhat     .x\nbass    1v\nharmony x-", "bass 1-\nharmony xx")

// A beat of this style lasts 1,000.
const slow_song = """
  tempo 60
  beats 4
  steps 1
  intro
  rim     x...
  main
  kick    x...
  bass    1-58
  harmony x---
  fill
  snare   xxxx
  ending
  crash   x...
  """

pub fn style_of(text: Str) -> Style { Style.decode(compile_style(text)) }

pub type FirstStyle = march | duo | slow_song | pop

// In a band that begins with the march or with pop, style 1 is the waltz.
pub fn new_band(
  first_style: FirstStyle,
  fingering: Fingering = :full,
  transpose: Transpose = 0,
  voices: VoiceCount = 16,
) -> Band {
  loaded: List<Style> = match first_style {
    :march => [style_of(march), styles.waltz()]
    :duo => [style_of(duo)]
    :slow_song => [style_of(slow_song)]
    :pop => styles.all()
  }

  Band.new(loaded, Options { rate: 1000, voices, fingering, transpose })
}

pub const c_major = [48, 52, 55]
pub const c_over_e = [40, 43, 48]

pub fn at(frame: Frame, input: Input) -> TimedInput { TimedInput { at: frame, input } }

pub fn press_all(frame: Frame, keys: [Int]) -> List<TimedInput> {
  keys.map(key => at(frame, :press(key, 90)))
}

pub fn release_all(frame: Frame, keys: [Int]) -> List<TimedInput> {
  keys.map(key => at(frame, :release(key)))
}

pub fn hold(keys: [Int], from: Frame, until: Frame) -> List<TimedInput> {
  press_all(from, keys) + release_all(until, keys)
}

// The hand is read and lifted before the main pattern starts, at 100.
pub fn handful_then_start(keys: [Int]) -> List<TimedInput> {
  hold(keys, 0, 50) + [at(100, :start(:main))]
}

// Returns a band that has just started in C major, at 100.
pub fn band_in_c(first_style: FirstStyle, voices: VoiceCount = 16) -> Band {
  var band = new_band(first_style, voices: voices)
  band.play(handful_then_start(c_major), 101)
  band
}

// Returns a band that has played the duo in C major up to 800, under a melody.
pub fn duo_in_c(voices: VoiceCount, melody: [TimedInput]) -> Band {
  var band = band_in_c(:duo, voices)
  band.play(melody, 800)
  band
}

pub fn hear(edit band: Band, inputs: [TimedInput], until: Frame) -> List<NoteEvent> {
  band.play(inputs, until)
  copy band.notes()
}

// Lists one part's events, as in "0+72 500-72" for a note that lasts half a second.
pub fn score(events: [NoteEvent], part: Part) -> Text {
  events
    .filter(event => event.note.part == part)
    .map(event => "{event.at}{if event.action == :start { "+" } else { "-" }}{event.note.key}")
    .join(" ")
}

pub fn starts(events: [NoteEvent], part: Part) -> Text {
  score(events.filter(event => event.action == :start), part)
}

pub fn shown_chord(band: Band) -> Text { band.slash_chord.map(chord => "{chord}") else "" }

// Lists the changes of chord, as in "40:C 540:Am".
pub fn chords_heard(inputs: [TimedInput], fingering: Fingering = :full) -> Text {
  changes_shown(new_band(:march, fingering), inputs, 2000, shown_chord)
}

// Lists the changes of tempo from pop's 112, as in "500:120 3000:60".
pub fn tempos_heard(inputs: [TimedInput]) -> Text {
  changes_shown(new_band(:pop), inputs, 9001, band => "{band.tempo()}")
}

// Plays a millisecond at a time, and lists each change of a display, with its frame.
fn changes_shown(
  take new: Band,
  inputs: [TimedInput],
  until: Frame,
  display: fn(Band) -> Text,
) -> Text {
  var band = new, changes = List<Text>()
  for frame in 0..until {
    before = display(band)
    band.play(inputs.filter(timed => timed.at == frame), frame + 1)
    if display(band) != before { changes.push("{frame}:{display(band)}") }
  }

  changes.join(" ")
}
