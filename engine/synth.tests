import ./notes { Action, Note, Voice }

fn event(at: Frame, action: Action, voice: Voice = 0) -> NoteEvent {
  NoteEvent { at, action, voice, note: Note { part: :melody, key: 69, velocity: 127 } }
}

fn render_in_blocks(
  events: [NoteEvent],
  frames: Size,
  block: Size,
  rate: Rate = 8000,
) -> List<i16> {
  var synth = Synth.new(rate), samples = List.filled(frames, i16(-1))
  for start in 0..frames by block {
    end = min(start + block, frames)
    synth.render(events.filter(each => start <= each.at < end), edit samples[start..end])
  }

  samples
}

test "a note starts on its own frame, at concert pitch, and leaves silence" {
  samples = render_in_blocks([event(100, :start), event(8200, :stop)], 12_000, 12_000)
  expect samples[..=100].all(sample => sample == 0) and samples[101] != 0
  var cycles = 0
  for i in 110..8110 { cycles += Int(samples[i] < 0 and samples[i + 1] >= 0) }
  expect cycles == 440
  expect samples[11_000..].all(sample => sample == 0)
}

test "any notes give the same audio in blocks of any size" (drawn: List<NoteEvent>, block: u8) {
  events = drawn.map(each => NoteEvent { ..each, at: each.at % 600 }).sorted_by(each => each.at)
  expect render_in_blocks(events, 600, 1 + Int(block)) == render_in_blocks(events, 600, 600)
}

test "stretched noise is the same in blocks of any size too, up to the highest rate" {
  rate = each(48_000, 192_000, 1_000_000)
  crash = NoteEvent { ..event(5, :start), note: Note { part: :drums, key: 49, velocity: 127 } }
  expect render_in_blocks([crash], 5000, each(1, 63, 100), rate)
    == render_in_blocks([crash], 5000, 5000, rate)
}

test "a mix that's too loud is limited, and doesn't wrap around" {
  quiet = render_in_blocks([event(0, :start)], 500, 500)
  loud = render_in_blocks(List.filled_by(max_voices, voice => event(0, :start, voice)), 500, 500)
  expect loud.max() == 32_767 and loud.min() == -32_767
  for i, sample in quiet { expect Int(sample) * loud[i] >= 0 }
}

test "mistimed notes are refused, and nothing is rendered" {
  var synth = Synth.new(), samples = [i16(7); 10]
  expect synth.render([event(5, :start), event(10, :stop)], edit samples) fails MistimedNote {
    index: 1,
  }

  expect synth.render([event(5, :start), event(4, :stop)], edit samples) fails MistimedNote {
    index: 1,
  }

  expect synth.now == 0 and samples == [7; 10]
  synth.render([], edit samples)
  expect samples == [0; 10]
  expect synth.render([event(9, :start)], edit samples) fails MistimedNote { index: 0 }
}

test "a note has the same pitch and fade at any rate, on any voice" {
  (rate, voice) = (each(22_050, 44_100, 96_000), each(0, 31))
  var synth = Synth.new(rate), samples = List.filled(rate, i16(0))
  synth.render([event(0, :start, voice), event(rate / 2, :stop, voice)], edit samples)
  var cycles = 0
  for i in 10..10 + rate / 4 { cycles += Int(samples[i] < 0 and samples[i + 1] >= 0) }
  expect cycles == 110

  // Its level is about 2^12, and halves every 12 ms.
  expect samples.find_last_where(sample => sample != 0) is some(last)
    and 640 < last * 1000 / rate < 670
}

test "two notes that take a voice on the same frame don't click" {
  samples = render_in_blocks(
    [
      event(0, :start),
      event(550, :stop),
      event(550, :start),
      event(550, :stop),
      event(550, :start),
    ],
    600,
    600,
  )

  // The first note is near a peak, and the others take 64 frames to come in.
  expect samples[549] > 4000 and (samples[550] - samples[549]).abs() < 200
}
