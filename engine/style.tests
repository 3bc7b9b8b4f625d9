// One beat of two steps to the bar, and one bar in each section.
const sample: List<u8> = concat([
  "BB1",
  [1, 4, 1, 2, 1, 1, 1],
  [0, 0],
  [15, 0b1001, 0b1, 0b10, 2, 0b111, 1, 0],
  [1, 0b1000_0000, 0],
  [1, 0b10, 3, 0b10, 0b10],
])

test "the format, worked by hand" {
  style = Style.decode(sample)
  expect style.header.tempo == 260 and style.header.steps_per_bar() == 2
  expect style.intro == [Step {}, Step {}]
  expect style.main[0] == Step {
    drums: Drum.kick.bit() | Drum.hat.bit(),
    accents: Drum.kick.bit(),
    bass: Stroke { tones: 0b10, length: 2 },
    harmony: Stroke { tones: 0b111, length: 1 },
  }

  expect style.ending[0].drums == Drum.crash.bit() and style.fill[1].accents == Drum.snare.bit()
  expect encode(style.header, style.intro + style.main + style.ending + style.fill) == sample
}

test "decoding undoes encoding" (tempo: Tempo, drawn: [Step; 4]) {
  header = Header { ..Style.decode(sample).header, tempo, steps_per_beat: 1 }
  var steps = drawn.map(step => Step { ..step, accents: step.accents & step.drums })
  steps[3] = Step { ..steps[3], bass: none, harmony: none }
  style = Style.decode(encode(header, steps))
  expect style.header == header and style.intro + style.main + style.ending + style.fill == steps
}

test "a style of the wrong length is refused" {
  for size in 0..3 { expect Style.decode(sample[..size]) fails :not_a_style }
  for size in 3..sample.size { expect Style.decode(sample[..size]) fails :truncated }
  expect Style.decode(sample + [0]) fails :trailing_bytes(28)
}

test "an impossible value is refused, with its offset" {
  (offset, byte) = each(
    (3, 2),    // A tempo of 516.
    (5, 0),    // No beats.
    (6, 5),    // Five steps to the beat.
    (8, 0),    // No main pattern.
    (10, 16),  // An unknown flag.
    (14, 2),   // An accent on a drum that isn't struck.
    (15, 0),   // No tones.
    (15, 64),  // A seventh tone.
    (16, 0),   // No length.
    (23, 5),   // A bass note in the fill.
  )

  var damaged = copy sample
  damaged[offset] = u8(byte)
  expect Style.decode(damaged) fails :bad_value(at) and at == offset
}

test "another kind of file, or another version, is refused" {
  var damaged = copy sample
  damaged[each(0..3)] += 1
  expect Style.decode(damaged) fails :not_a_style
}
