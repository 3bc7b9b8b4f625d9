// Compiles a style from text, so that nobody has to write its bytes by hand. README.md describes
// the notation.

must only panic explicitly

import ./notes { Tempo }
import ./style { Count, Drum, Header, Step, Stroke, Tones }

// Lines are counted from 1.
pub data NotationError { line: Int, problem: Text }

NotationError is Shown {
  fn text(self) -> Text { "line {@line}: {@problem}" }
}

type Section = intro | main | fill | ending

// Each symbol's position is the tone that it stands for.
const bass_symbols = "v13578"
const harmony_symbols = "123456"
const whole_chord: Tones = 0b1111

// A line, split after its first word.
data Line { number: Int, word: Text, rest: Text }

fn Line.error(self, problem: Str) -> NotationError { NotationError { line: @number, problem } }

// The lines that haven't been read, and a blank one that stands for the end of the text.
type Reader { lines: Deque<Line>, end: Line }

// Returns the bytes of a style, which `Style.decode` reads.
pub fn compile(text: Str) -> List<u8> fails NotationError {
  claim terminates

  var reader = Reader.new(text)
  tempo_line = reader.read("tempo")
  tempo = Tempo.of(number_in(tempo_line)) else fail tempo_line.error("a tempo is from 30 to 300")
  beats_per_bar = count_in(reader.read("beats"))
  steps_line = reader.read("steps")
  steps_per_beat = count_in(steps_line)
  if not style.divides_a_beat(steps_per_beat) { fail steps_line.error("steps has to divide 24") }

  bar = beats_per_bar * steps_per_beat
  (intro, intro_bars) = reader.read_section(:intro, bar)
  (main, main_bars) = reader.read_section(:main, bar)
  (fill, _) = reader.read_section(:fill, bar)
  (ending, ending_bars) = reader.read_section(:ending, bar)
  if reader.lines.first() is some(line) { fail line.error("nothing can follow the ending") }

  header = Header { tempo, beats_per_bar, steps_per_beat, intro_bars, main_bars, ending_bars }
  style.encode(header, intro + main + ending + fill)
}

fn Reader.new(text: Str) -> Reader {
  all_lines = text.lines()
  var lines = Deque<Line>()
  for index, line in all_lines {
    content = line.cut('#').0.trim()
    word = content.words().first() else continue
    lines.push_back(Line { number: index + 1, word, rest: content.trim_prefix(word).trim() })
  }

  Reader { lines, end: Line { number: all_lines.size + 1, word: "", rest: "" } }
}

fn Reader.read(edit self, word: Str) -> Line {
  claim @lines.size == max(old @lines.size - 1, 0)

  line = @lines.pop_front() else @end
  if line.word != word { fail line.error("expected {word}") }
  line
}

fn number_in(line: Line) -> Int {
  line.rest.to_int() else fail line.error("{line.word} needs a number")
}

fn count_in(line: Line) -> Count {
  Count.of(number_in(line)) else fail line.error("{line.word} is from 1 to 255")
}

// Returns a section's steps, and how many bars they make.
fn Reader.read_section(edit self, section: Section, steps_per_bar: Size) -> (List<Step>, Count) {
  require steps_per_bar > 0

  heading = @read(section.name)
  if not heading.rest.is_empty() { fail heading.error("a section's name stands alone") }

  var steps = List<Step>(), seen = Set<Text>()
  while @lines.first() is some(next) and Section.from_name(next.word) is none {
    row = @read(next.word)
    symbols = row.rest.bytes.filter(symbol => not symbol.is_space() and symbol != '|')
    if seen.is_empty() { steps.grow_to(symbols.size, Step {}) }
    if symbols.size != steps.size { fail row.error("this row's length differs from the first's") }
    if seen.has(row.word) { fail row.error("{row.word} has a row already") }
    seen.add(row.word)
    read_row(section, row, symbols, edit steps)
  }

  if steps.size % steps_per_bar != 0 { fail heading.error("a bar has {steps_per_bar} steps") }
  bars = Count.of(steps.size / steps_per_bar) else fail heading.error("a section has 1 to 255 bars")
  if section is :fill and bars != 1 { fail heading.error("a fill is one bar") }
  (steps, bars)
}

fn read_row(section: Section, row: Line, symbols: [u8], edit steps: [Step]) {
  require symbols.size == steps.size

  if Drum.from_name(row.word) is some(drum) {
    read_drum_row(row, drum, symbols, edit steps)
  } else if section is :fill {
    fail row.error("a fill has only drums, and {row.word} isn't one")
  } else if row.word == "bass" {
    for at, stroke in strokes_in(row, symbols, bass_tones) { steps[at].bass = stroke }
  } else if row.word == "harmony" {
    for at, stroke in strokes_in(row, symbols, harmony_tones) { steps[at].harmony = stroke }
  } else {
    fail row.error("there's no instrument called {row.word}")
  }
}

fn read_drum_row(row: Line, drum: Drum, symbols: [u8], edit steps: [Step]) {
  require symbols.size == steps.size

  for at, symbol in symbols {
    if symbol is not ('x' | 'X' | '.') { fail row.error("step {at + 1} has to be x, X or a dot") }
    if symbol != '.' { steps[at].drums |= drum.bit() }
    if symbol == 'X' { steps[at].accents |= drum.bit() }
  }
}

// Returns the stroke that starts at each step.
fn strokes_in(row: Line, symbols: [u8], tones_of: fn(u8) -> Tones?) -> List<Stroke?> {
  claim if succeeds { result.size == symbols.size }

  var strokes: List<Stroke?> = List.filled(symbols.size, none)
  var at = 0
  while at < symbols.size {
    if symbols[at] == '.' {
      at += 1
      continue
    }

    tones = tones_of(symbols[at]) else fail row.error("step {at + 1} isn't a note or a rest")
    end = symbols.skip(at + 1, "-")
    length = Count.of(end - at) else fail row.error("a note lasts at most 255 steps")
    strokes[at] = Stroke { tones, length }
    at = end
  }

  strokes
}

fn bass_tones(symbol: u8) -> Tones? { u8(1) << (try bass_symbols.bytes.find(symbol)) }

fn harmony_tones(symbol: u8) -> Tones? {
  if symbol == 'x' { whole_chord } else { u8(1) << (try harmony_symbols.bytes.find(symbol)) }
}
