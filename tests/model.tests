// Compares the band with a slow, plain one that's written from README.md and NOTES.md. It reads the
// styles' text for itself, keeps a list of notes with the tick that each ends on, and calls none of
// the engine's code. It never runs out of voices, and with 32, nor does the band in these tests.

import backingband {
  Band, Fingering, Input, Note, NoteEvent, Options, Part, Position, Section, Style, TimedInput,
  Transport,
}
import random
import ../styles
import ./helpers { style_of }
import ./performances {
  between, button_performance, each_keyboard, left_hand_performance, length, part_of,
  two_hand_performance,
}

const pop: Str = embed "../styles/pop.txt"
const waltz: Str = embed "../styles/waltz.txt"
const shuffle: Str = embed "../styles/shuffle.txt"
const bossa: Str = embed "../styles/bossa.txt"

// A style's lines, by names such as "beats" and "main kick".
type Sheet = Map<Text, Text>

fn read_sheet(text: Str) -> Sheet {
  var sheet = Map<Text, Text>(), heading = ""
  for line in text.lines() {
    words = line.cut('#').0.words().list()
    if words.size == 1 { heading = "{words[0]} " }
    if words.size > 1 {
      sheet["{heading}{words[0]}"] = words[1..].join("").replace("|", "")
    }
  }

  sheet
}

// Each chord's third, fifth and top note, in README.md's order.
const chord_book: List<(Text, [Int; 3])> = [
  ("", [4, 7, 12]),
  ("m", [3, 7, 12]),
  ("7", [4, 7, 10]),
  ("m7", [3, 7, 10]),
  ("maj7", [4, 7, 11]),
  ("sus4", [5, 7, 12]),
  ("dim", [3, 6, 12]),
  ("aug", [4, 8, 12]),
  ("m7b5", [3, 6, 10]),
  ("dim7", [3, 6, 9]),
  ("6", [4, 7, 9]),
  ("m6", [3, 7, 9]),
  ("sus2", [2, 7, 12]),
]

// Each drum's key, and the ticks that it rings for.
const kit: List<(Text, Int, Int)> = [
  ("kick", 36, 18),
  ("snare", 38, 18),
  ("rim", 37, 6),
  ("hat", 42, 6),
  ("open_hat", 46, 12),
  ("low_tom", 45, 24),
  ("high_tom", 50, 24),
  ("crash", 49, 96),
]

data PlainChord { root: Int, suffix: Text, intervals: [Int; 3] }

fn PlainChord.has(self, key: Int) -> Bool {
  key % 12 == @root or @intervals.any(up => (@root + up) % 12 == key % 12)
}

fn chord_of(keys: [Int]) -> PlainChord? {
  lowest = (try keys.min()) % 12
  notes = keys.map(key => key % 12).sorted()
  var names = List<PlainChord>()
  for (suffix, intervals) in chord_book {
    needed = intervals.filter(up => up != 7 or suffix is not ("7" | "m7" | "maj7"))
    for root in notes {
      chord = PlainChord { root, suffix, intervals }
      if keys.all(key => chord.has(key)) and needed.all(up => notes.has((root + up) % 12)) {
        names.push(chord)
      }
    }
  }

  names.min_by(chord => chord.root != lowest).map(chord => copy chord)
}

fn nearest_key_below(key: Int, is_black: Bool) -> Int {
  var below = key - 1
  while (below.floor_mod(12) is 1 | 3 | 6 | 8 | 10) != is_black { below -= 1 }
  below
}

fn named_chord(key: Int, suffix: Str) -> PlainChord {
  entry = chord_book.first_where(entry => entry.0 == suffix) else panic("the book has it")
  PlainChord { root: key % 12, suffix, intervals: entry.1 }
}

fn are_same_keys(keys: [Int], others: [Int]) -> Bool { Set.of(keys) == Set.of(others) }

fn easy_chord_of(keys: [Int]) -> PlainChord? {
  (lower, upper) = (try keys.min(), try keys.max())
  black = nearest_key_below(upper, is_black: true)
  white = nearest_key_below(upper, is_black: false)
  if keys.all(key => key % 12 == upper % 12) { return named_chord(upper, "") }
  if are_same_keys(keys, [black, upper]) { return named_chord(upper, "m") }
  if are_same_keys(keys, [white, upper]) { return named_chord(upper, "7") }
  if are_same_keys(keys, [black, white, upper]) { return named_chord(upper, "m7") }
  for (apart, suffix) in [(4, ""), (7, ""), (3, "m")] {
    if are_same_keys(keys, [lower, lower + apart]) { return named_chord(lower, suffix) }
  }

  none
}

fn Model.keys_for(self, stroke: Stroke) -> List<Int> {
  chord = @chord else return []
  symbol = stroke.symbol
  if stroke.part == :harmony {
    rising = List.filled_by(36, up => 52 + up).filter(key => chord.has(key - @transpose))
    return if symbol == 'x' { copy rising[..4] } else { [rising[symbol - '1']] }
  }

  note = if symbol is '1' | '8' { @bass_note } else { chord.root }
  base = 33 + (note + @transpose + 15) % 12
  [
    base + match symbol {
      'v' => chord.intervals[1] - 12
      '1' => 0
      '3' => chord.intervals[0]
      '5' => chord.intervals[1]
      '7' => chord.intervals[2]
      else => 12
    },
  ]
}

data Ringing { note: Note, last_tick: Int? }
data Stroke { part: Part, symbol: u8, velocity: Int, last_tick: Int }

type Model {
  options: Options,
  sheets: List<Sheet>,
  fingering: Fingering,
  transpose: Int,
  // Each melody key that's down and has a note, with that note's pitch.
  pitches: Map<Int, Int> = Map(),
  held: List<Int> = [],
  struck: List<Int> = [],
  grip: List<Int> = [],
  reading_at: Int? = none,
  chord: PlainChord? = none,
  bass_note: Int = 0,
  taps: List<Int> = [],
  tempo: Int = 0,
  // The next tick's time, in frames multiplied by the ticks in a minute.
  time: Int = 0,
  ticks: Int = 0,
  transport: Transport = :stopped,
  style: Int = 0,
  next_style: Int = 0,
  is_style_newer_than_tempo: Bool = false,
  wants_ending: Bool = false,
  kept_start: Input? = none,
  wants_fill: Bool = false,
  is_filling: Bool = false,
  strokes: List<Stroke> = [],
  ringing: List<Ringing> = [],
  events: List<NoteEvent> = [],
}

fn Model.setting(self, name: Str) -> Int {
  @row(name).to_int() else panic("a style has every setting")
}

fn Model.row(self, name: Str) -> Text { copy @sheets[@style].get(name) else "" }

fn Model.bars_in(self, section: Section) -> Int {
  rows = @sheets[@style].filter_map((name, row) => if name.starts_with(section.name) {
    row.size
  } else {
    none
  })

  rows[0] / (@setting("beats") * @setting("steps"))
}

fn Model.start_note(edit self, at: Int, note: Note, last_tick: Int?) {
  @stop_notes(at, other => other.note.part == note.part and other.note.key == note.key)
  @ringing.push(Ringing { note, last_tick })
  @events.push(NoteEvent { at, action: :start, voice: 0, note })
}

fn Model.stop_notes(edit self, at: Int, is_over: fn(Ringing) -> Bool) {
  for over in @ringing.filter(is_over) {
    @events.push(NoteEvent { at, action: :stop, voice: 0, note: over.note })
  }

  @ringing.retain(ringing => not is_over(ringing))
}

fn Model.lift(edit self, at: Int, key: Int) {
  pitch = @pitches.swap_remove(key) else return
  @stop_notes(at, ringing => ringing.note.part == :melody and ringing.note.key == pitch)
}

fn Model.is_running(self) -> Bool { @transport is :starting(_) | :playing(_) }

fn Model.is_ending(self) -> Bool {
  @wants_ending
    or @transport == :starting(:ending)
    or (@transport is :playing(place) and place.section == :ending)
}

fn Model.start(edit self, at: Int, section: Section) {
  (@transport, @time) = (:starting(section), at * @tempo * 24)
}

fn Model.stop(edit self, at: Int) {
  was_waiting = @next_style != @style
  (@transport, @style) = (:stopped, @next_style)
  if was_waiting and @is_style_newer_than_tempo { @set_tempo(@setting("tempo")) }
  (@wants_ending, @wants_fill, @is_filling, @kept_start) = (false, false, false, none)
  @strokes.clear()
  @stop_notes(at, ringing => ringing.note.part != :melody)
}

fn Model.set_tempo(edit self, tempo: Int) {
  (@time, @tempo) = (@time * tempo / @tempo, tempo)
  @is_style_newer_than_tempo = false
}

fn Model.handle(edit self, at: Int, input: Input) {
  match input {
    :press(key, velocity) => {
      if key < @options.split {
        @held.push(key)
        @struck.push(key)
        @reading_at = at + @options.rate * 40 / 1000
      }

      if key >= @options.split or @transport == :stopped {
        @lift(at, key)
        pitch = key + @transpose
        if 0 <= pitch <= 127 {
          @pitches.retain((_, other) => other != pitch)
          @pitches[key] = pitch
          @start_note(at, Note { part: :melody, key: pitch, velocity }, none)
        }
      }
    }
    :release(key) => {
      if @held.has(key) and @struck.is_empty() { @reading_at = at + @options.rate * 120 / 1000 }
      @held.retain(other => other != key)
      @lift(at, key)
    }
    :start(_) | :start_on_chord(_) if @is_running() => if @is_ending() { @kept_start = input }
    :start(section) => @start(at, section)
    :start_on_chord(section) => @transport = :waiting_for_chord(section)
    :fill => if @is_running() { @wants_fill = true }
    :ending => if @is_running() { (@wants_ending, @kept_start) = (true, none) } else { @stop(at) }
    :stop => @stop(at)
    :all_off => {
      @stop(at)
      @stop_notes(at, _ => true)
      (@held, @struck, @reading_at, @pitches) = ([], [], none, Map())
    }
    :set_fingering(fingering) => @fingering = fingering
    :set_transpose(transpose) => {
      is_same_chord = (transpose - @transpose) % 12 == 0
      @transpose = transpose
      if not is_same_chord { @move(at, copy @strokes) }
    }
    :tap => @tap(at)
    :set_tempo(tempo) => @set_tempo(tempo)
    :select_style(index) => {
      (@next_style, @is_style_newer_than_tempo) = (index, true)
      if @transport is not :playing(_) {
        @style = index
        @set_tempo(@setting("tempo"))
      }
    }
  }
}

fn is_out_of_step(gap: Int, taps: [Int]) -> Bool {
  gaps = List.filled_by(taps.size - 1, i => taps[i + 1] - taps[i])
  3 * gap * gaps.size > 5 * gaps.sum() or 5 * gap * gaps.size < 3 * gaps.sum()
}

fn Model.tap(edit self, at: Int) {
  if @taps.last() is some(last) {
    if 5 * (at - last) < @options.rate { return }
    if at - last > 2 * @options.rate or is_out_of_step(at - last, @taps.last_items(5)) {
      @taps.clear()
    }
  }

  @taps.push(at)
  recent = @taps.last_items(5)
  if recent.size == 1 { return }
  @set_tempo((60 * @options.rate).mul_div(recent.size - 1, at - recent[0], :half_up) else never)
}

fn Model.run_until(edit self, until: Int) {
  loop {
    tick_at = if @is_running() { @time / (@tempo * 24) } else { until }
    at = min(tick_at, @reading_at else until)
    if at >= until { return }
    if @reading_at == at { @read_hand(at) } else { @tick(at) }
  }
}

fn Model.read_hand(edit self, at: Int) {
  handful = @held + @struck
  var found = chord_of(handful)
  if found is none and @fingering == :easy {
    if not @struck.is_empty() or are_same_keys(@held, @grip) { found = easy_chord_of(handful) }
  }

  still_down = @struck.filter(key => @held.has(key))
  if not still_down.is_empty() { @grip = still_down }
  was_brushed = @struck.any(key => not @held.has(key))
  @reading_at = if was_brushed { at + @options.rate * 120 / 1000 } else { none }
  @struck.clear()

  chord = found else return
  if @transport is :waiting_for_chord(section) { @start(at, section) }
  bass_note = if @fingering == :on_bass { handful.sorted()[0] % 12 } else { chord.root }
  moved =
    @strokes.filter(stroke => @chord != chord or (stroke.part == :bass and @bass_note != bass_note))
  (@chord, @bass_note) = (chord, bass_note)
  @move(at, moved)
}

fn Model.move(edit self, at: Int, strokes: [Stroke]) {
  for stroke in strokes {
    keys = @keys_for(stroke)
    @stop_notes(at, ringing => ringing.note.part == stroke.part and not keys.has(ringing.note.key))
    if stroke.last_tick > @ticks + 1 { @sound(at, stroke) }
  }
}

fn Model.sound(edit self, at: Int, stroke: Stroke) {
  for key in @keys_for(stroke) {
    if @ringing.any(other => other.note.part == stroke.part and other.note.key == key) { continue }
    @start_note(at, Note { part: stroke.part, key, velocity: stroke.velocity }, stroke.last_tick)
  }
}

fn Model.tick(edit self, at: Int) {
  @time += 60 * @options.rate
  @ticks += 1
  var place = match @transport {
    :starting(section) => Position { section, bar: 0, tick: 0 }
    :playing(last) => Position { ..last, tick: last.tick + 1 }
    else => never
  }

  var has_crash = false
  if place.tick == 24 * @setting("beats") {
    was_intro = place.section == :intro
    place = @next_bar(place) else return @run_out(at)
    has_crash = @is_filling or (was_intro and place.section == :main)
    @is_filling = false
  }

  @transport = :playing(place)
  if @wants_fill and place.tick % 24 == 0 {
    (@wants_fill, @is_filling) = (false, place.section == :main)
  }

  ticks = @ticks
  @stop_notes(at, ringing => ringing.last_tick == ticks)
  @strokes.retain(stroke => stroke.last_tick > ticks)
  if place.tick * @setting("steps") % 24 == 0 { @play_step(at, place, has_crash) }
}

fn Model.run_out(edit self, at: Int) {
  kept = @kept_start
  @stop(at)
  if kept is some(input) { @handle(at, input) }
}

fn Model.next_bar(edit self, last: Position) -> Position? {
  var next = Position { ..last, bar: last.bar + 1, tick: 0 }
  if @wants_ending and last.section != :ending {
    (next.section, next.bar) = (:ending, 0)
  } else if next.bar == @bars_in(last.section) {
    if last.section == :ending { return none }
    (next.section, next.bar) = (:main, 0)
  }

  if @style != @next_style and (next.section == :main or next.section != last.section) {
    (@style, next.bar) = (@next_style, 0)
  }

  next
}

fn Model.play_step(edit self, at: Int, place: Position, has_crash: Bool) {
  in_bar = place.tick * @setting("steps") / 24
  column = place.bar * @setting("beats") * @setting("steps") + in_bar
  for (name, key, ticks) in kit {
    row = @row("{if @is_filling { "fill" } else { place.section.name }} {name}")
    symbol = row.get(if @is_filling { in_bar } else { column }) else '.'
    if symbol == '.' and not (has_crash and name == "crash") { continue }
    velocity = if symbol == 'X' { 112 } else { 76 }
    @start_note(at, Note { part: :drums, key, velocity }, @ticks + ticks)
  }

  for part in [Part.bass, Part.harmony] {
    row = @row("{place.section.name} {part.name}")
    symbol = row.get(column) else '.'
    if symbol is '.' | '-' { continue }
    ticks = (row.bytes.skip(column + 1, "-") - column) * 24 / @setting("steps")
    velocity = if place.tick % 24 == 0 { 100 } else { 84 }
    stroke = Stroke { part, symbol, velocity, last_tick: @ticks + ticks }
    @stop_notes(at, ringing => ringing.note.part == part)
    @strokes = @strokes.filter(other => other.part != part) + [stroke]
    @sound(at, stroke)
  }
}

fn compare_with_model(take band_styles: List<Style>, sheets: [Sheet], seed: u64) {
  options = each_keyboard(seed)
  inputs = each(
    two_hand_performance(seed, options),
    left_hand_performance(seed, options),
    button_performance(seed, options),
  )

  var band = Band.new(band_styles, options)
  var model = Model { options, sheets, fingering: options.fingering, transpose: options.transpose }
  model.tempo = model.setting("tempo")
  for block in 1..=100 {
    until = length(options) * block / 100
    due = between(inputs, band.now, until)
    band.play(due, until)
    for timed in due {
      model.run_until(timed.at)
      model.handle(timed.at, timed.input)
    }

    model.run_until(until)
    for part in Part.all {
      expect part_of(band.notes(), part) == part_of(model.events, part)
    }

    expect band.transport() == model.transport and band.style() == model.style
    expect band.tempo() == model.tempo
    expect band.chord.map(chord => "{chord.root} {chord.quality.suffix}")
      == model.chord.map(chord => "{chord.root} {chord.suffix}")
    expect band.slash_chord?.bass_note == model.chord.map(_ => model.bass_note)
    expect band.fingering() == model.fingering and band.transpose == model.transpose
    model.events.clear()
  }
}

test "each note starts and stops on the frame that a plain model gives it" (seed: u64) {
  compare_with_model(styles.all(), [pop, waltz, shuffle, bossa].map(read_sheet), seed)
}

test "up to four keys make the model's chord in each fingering, even at the keyboard's ends" {
  (fingering, lowest) = (each(Fingering.all), each(0, 41, 109))
  var band = Band.new([styles.waltz()], Options { rate: 1000, split: 127, fingering })
  for handful in 1..1 << 18 {
    if u32(handful).count_ones() > 4 { continue }
    keys = List.filled_by(18, up => lowest + up).filter(key => (handful >> (key - lowest)) & 1 == 1)
    expected = chord_of(keys) else if fingering == :easy { easy_chord_of(keys) } else { none }

    var tried = copy band
    tried.play(keys.map(key => TimedInput { at: 0, input: :press(key, 80) }), 41)
    expect tried.chord.map(chord => "{chord.root} {chord.quality.suffix}")
      == expected.map(chord => "{chord.root} {chord.suffix}")
  }
}

// A row of notes, each of which is held for a drawn share of its steps, even across barlines.
fn random_row(edit rng: random.Rng, symbols: Str, size: Int) -> Text {
  var row = "", length = 0
  hold = rng.float()
  for _ in 0..size {
    length = if 0 < length < 255 and rng.chance(hold) { length + 1 } else { Int(rng.chance(0.7)) }
    at = rng.below(symbols.size)
    row.add(if length == 0 { "." } else if length == 1 { symbols[at..at + 1] } else { "-" })
  }

  row
}

fn random_style(edit rng: random.Rng) -> Text {
  (beats, steps) = (rng.between(1, 5), [1, 2, 3, 4, 6, 8, 12, 24][rng.below(8)])
  var text = "tempo {rng.between(30, 300)}\nbeats {beats}\nsteps {steps}\n"
  for section in ["intro", "main", "fill", "ending"] {
    size = beats * steps * if section == "fill" { 1 } else { rng.between(1, 3) }
    text.add("{section}\n")
    for (name, _, _) in kit {
      if name != "kick" and rng.chance(0.5) { continue }
      text.add("{name} {random_row(edit rng, "xX", size).replace("-", ".")}\n")
    }

    for (name, symbols) in [("bass", "v13578"), ("harmony", "123456xxx")] {
      if section == "fill" or rng.chance(0.2) { continue }
      text.add("{name} {random_row(edit rng, symbols, size)}\n")
    }
  }

  text
}

test "the band follows the model in styles that are written at random too" (seed: u64) {
  var rng = random.new(seed +% 1), compiled = List<Style>(), sheets = List<Sheet>()
  for _ in 0..4 {
    text = random_style(edit rng)
    compiled.push(style_of(text))
    sheets.push(read_sheet(text))
  }

  compare_with_model(compiled, sheets, seed)
}
