// Times an hour of playing at 48 kHz, in blocks of 128 frames.

import backingband { Band, Options, Synth, TimedInput }
import ../styles

const rate = 48_000
const block = 128

// A new chord, fill and handful of melody notes come every 0.8 seconds, and a new style every 20.
fn inputs_at(at: Size, melody_notes: Size) -> List<TimedInput> {
  var inputs = List<TimedInput>()
  if at % (300 * block) != 0 { return inputs }

  turn = at / (300 * block)
  for up in [0, 4, 7] {
    inputs.push(TimedInput { at, input: :release(36 + (turn + 11) % 12 + up) })
  }

  inputs.extend([TimedInput { at, input: :start(:main) }, TimedInput { at, input: :fill }])
  for up in [0, 4, 7] {
    inputs.push(TimedInput { at, input: :press(36 + turn % 12 + up, 80) })
  }

  for up in 0..melody_notes { inputs.push(TimedInput { at, input: :press(60 + up, 80) }) }
  if turn % 25 == 0 {
    inputs.push(TimedInput { at, input: :select_style(turn / 25 % 4) })
  }

  inputs
}

fn time_an_hour(name: Str, melody_notes: Size, has_audio: Bool) {
  var band = Band.new(styles.all(), Options { rate, voices: 32 }), synth = Synth.new(rate)
  var samples = [i16(0); block], events = 0, checksum = 0
  start = Clock.monotonic()
  while band.now < 3600 * rate {
    band.play(inputs_at(band.now, melody_notes), band.now + block)
    if has_audio { synth.render(band.notes(), edit samples) }
    events += band.notes().size
    checksum += samples[0]
  }

  Console.print("{name}: {Clock.monotonic() - start} ({events} events, checksum {checksum})")
}

fn main() {
  time_an_hour("notes only", 1, has_audio: false)
  time_an_hour("audio, one melody note", 1, has_audio: true)
  time_an_hour("audio, all 32 voices", 32, has_audio: true)
}
