// A style is a few short patterns on a grid of steps. It's stored as:
//
//   3 bytes   "BB1"
//   2 bytes   the tempo, high byte first, from 30 to 300
//   1 byte    the beats in a bar
//   1 byte    the steps in a beat, which has to divide 24
//   3 bytes   the bars in the intro, the main pattern and the ending
//   the rest  every step of the intro, the main pattern, the ending and the fill, which is one bar
//
// A step is a byte of flags, and then the fields that it flags, in this order:
//
//   bit 0  the drums that are struck, with a bit for each Drum
//   bit 1  which of those are accented
//   bit 2  the bass's tones, with a bit for each of six, and then their length in steps
//   bit 3  the same for the harmony
//
// No count or length is 0, and the fill has only drums. There's no checksum.

must not panic

import cursor { Cursor }
import ./notes { Tempo, ticks_per_beat }

const magic = "BB1"

const has_drums: u8 = 1
const has_accents: u8 = 2
const has_bass: u8 = 4
const has_harmony: u8 = 8

pub const tone_count = 6

pub type Count = Int where 1 <= it <= 255
pub type Tones = u8 where 0 < it < 1 << tone_count

// The keys are General MIDI's. A drum's note lasts for a fixed part of a beat.
pub table Drum | key: u8 | ticks: u8 {
  kick         | 36      | 18
  snare        | 38      | 18
  rim          | 37      | 6
  hat          | 42      | 6
  open_hat     | 46      | 12
  low_tom      | 45      | 24
  high_tom     | 50      | 24
  crash        | 49      | 96
}

pub fn Drum.bit(self) -> u8 { u8(1) << Int(self) }

// Some of a chord's tones, which are held for a number of steps.
pub data Stroke { tones: Tones, length: Count }

pub data Step { drums: u8 = 0, accents: u8 = 0, bass: Stroke? = none, harmony: Stroke? = none }

pub data Header {
  tempo: Tempo,
  beats_per_bar: Count,
  steps_per_beat: Count,
  intro_bars: Count,
  main_bars: Count,
  ending_bars: Count,
}

pub fn Header.steps_per_bar(self) -> Size { @beats_per_bar * @steps_per_beat }

pub fn divides_a_beat(steps: Count) -> Bool { ticks_per_beat % steps == 0 }

// Each section has just the steps that the header gives it, and every step begins on a tick.
pub type Style {
  internal readonly header: Header,
  internal readonly intro: List<Step>,
  internal readonly main: List<Step>,
  internal readonly ending: List<Step>,
  internal readonly fill: List<Step>,
}
  where intro.size == header.intro_bars * header.steps_per_bar()
    and main.size == header.main_bars * header.steps_per_bar()
    and ending.size == header.ending_bars * header.steps_per_bar()
    and fill.size == header.steps_per_bar()
    and divides_a_beat(header.steps_per_beat)

pub fn Style.tempo(self) -> Tempo { @header.tempo }

pub fn Style.beats_per_bar(self) -> Int { @header.beats_per_bar }

// The numbers are offsets in the bytes.
pub type StyleError = not_a_style | truncated | bad_value(Size) | trailing_bytes(Size)

StyleError is Shown {
  fn text(self) -> Text {
    match self {
      :not_a_style => "these bytes aren't a style"
      :truncated => "the style is cut short"
      :bad_value(offset) => "the style has an impossible value at byte {offset}"
      :trailing_bytes(offset) => "there's more data after the style, at byte {offset}"
    }
  }
}

pub fn Style.decode(bytes: [u8]) -> Style fails StyleError {
  claim terminates

  if not bytes.starts_with(magic) { fail :not_a_style }

  var input = cursor.new(bytes)
  style = read_style(edit input) catch cursor.Error(_) { fail :truncated }
  if not input.is_at_end() { fail :trailing_bytes(input.position()) }
  style
}

fn read_style(edit input: Cursor) -> Style {
  header = read_header(edit input)
  bar = header.steps_per_bar()
  any_part = has_drums | has_accents | has_bass | has_harmony
  intro = read_steps(edit input, header.intro_bars * bar, any_part)
  main = read_steps(edit input, header.main_bars * bar, any_part)
  ending = read_steps(edit input, header.ending_bars * bar, any_part)
  fill = read_steps(edit input, bar, has_drums | has_accents)
  Style { header, intro, main, ending, fill }
}

fn read_header(edit input: Cursor) -> Header {
  claim if succeeds { divides_a_beat(result.steps_per_beat) }

  _ = input.bytes(magic.size)
  tempo_at = input.position()
  tempo = Tempo.of(input.be16()) else fail StyleError.bad_value(tempo_at)
  beats_per_bar = read_count(edit input)
  steps_at = input.position()
  steps_per_beat = read_count(edit input)
  if not divides_a_beat(steps_per_beat) { fail StyleError.bad_value(steps_at) }
  intro_bars = read_count(edit input)
  main_bars = read_count(edit input)
  ending_bars = read_count(edit input)
  Header { tempo, beats_per_bar, steps_per_beat, intro_bars, main_bars, ending_bars }
}

// The list grows as steps are read, so a header can't ask for more memory than its input backs up.
fn read_steps(edit input: Cursor, count: Size, allowed_flags: u8) -> List<Step> {
  claim if succeeds { result.size == count }

  var steps = List<Step>()
  for _ in 0..count { steps.push(read_step(edit input, allowed_flags)) }
  steps
}

fn read_step(edit input: Cursor, allowed_flags: u8) -> Step {
  var step = Step {}
  flags = read_mask(edit input, allowed_flags)
  if flags & has_drums != 0 { step.drums = input.u8() }
  if flags & has_accents != 0 { step.accents = read_mask(edit input, step.drums) }
  if flags & has_bass != 0 { step.bass = read_stroke(edit input) }
  if flags & has_harmony != 0 { step.harmony = read_stroke(edit input) }
  step
}

fn read_stroke(edit input: Cursor) -> Stroke {
  at = input.position()
  tones = Tones.of(input.u8()) else fail StyleError.bad_value(at)
  Stroke { tones, length: read_count(edit input) }
}

fn read_mask(edit input: Cursor, allowed: u8) -> u8 {
  at = input.position()
  mask = input.u8()
  if mask & ~allowed != 0 { fail StyleError.bad_value(at) }
  mask
}

fn read_count(edit input: Cursor) -> Count {
  at = input.position()
  Count.of(input.u8()) else fail StyleError.bad_value(at)
}

// The steps are those of every section, in the order that they're stored.
pub fn encode(header: Header, steps: [Step]) -> List<u8> {
  var output = copy magic.bytes
  output.put_be16(u16(header.tempo))
  output.extend([u8(header.beats_per_bar), u8(header.steps_per_beat)])
  output.extend([u8(header.intro_bars), u8(header.main_bars), u8(header.ending_bars)])
  for step in steps { write_step(edit output, step) }
  output
}

fn write_step(edit output: List<u8>, step: Step) {
  var flags: u8 = 0
  if step.drums != 0 { flags |= has_drums }
  if step.accents != 0 { flags |= has_accents }
  if step.bass is not none { flags |= has_bass }
  if step.harmony is not none { flags |= has_harmony }

  output.push(flags)
  if step.drums != 0 { output.push(step.drums) }
  if step.accents != 0 { output.push(step.accents) }
  if step.bass is some(bass) { output.extend([bass.tones, u8(bass.length)]) }
  if step.harmony is some(harmony) { output.extend([harmony.tones, u8(harmony.length)]) }
}
