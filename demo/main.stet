// Plays "When the Saints Go Marching In" with the band, and saves it as a WAV file.

import backingband { Band, Input, Key, Options, Synth, TimedInput }
import io
import ../styles

const rate = 44_100
const beat = rate * 60 / 150

// There's a symbol for each beat. A dash holds the note, and a dot is a rest.
const tune = ".CEF G--- .CEF G--- .CEF G-E- C-E- D--- .EED C--C E-G- GF-- ..EF G-E- C-D- C---"

table key_of(symbol: u8) -> Key? {
  'C'  => 72
  'D'  => 74
  'E'  => 76
  'F'  => 77
  'G'  => 79
  else => none
}

// The left hand's keys, and the beat of the tune on which they go down.
const left_hand: List<(Int, List<Int>)> = [
  (0, [48, 52, 55]),
  (28, [47, 53, 55]),
  (36, [48, 52, 55]),
  (40, [48, 52, 55, 58]),
  (44, [48, 53, 57]),
  (48, [48, 49, 50]),  // A fumble, which the band ignores.
  (52, [48, 52, 55]),
  (56, [47, 53, 55]),
  (60, [48, 52, 55]),
]

fn at(frame: Int, input: Input) -> TimedInput { TimedInput { at: frame, input } }

// Four taps count the band in, and it plays two bars of intro before the tune.
fn performance() -> List<TimedInput> {
  var inputs = List.filled_by(4, count => at(count * beat, :tap))
  inputs.push(at(4 * beat, :start(:intro)))

  start = 12 * beat
  symbols = tune.bytes.filter(symbol => symbol != ' ')
  for on_beat, symbol in symbols {
    key = key_of(symbol) else continue
    inputs.push(at(start + on_beat * beat, :press(key, 100)))
    inputs.push(at(start + symbols.skip(on_beat + 1, "-") * beat - beat / 8, :release(key)))
  }

  // The fingers land 15 ms apart, as a real hand's do.
  for (on_beat, keys) in left_hand {
    down = start + on_beat * beat - beat / 8
    for finger, key in keys {
      inputs.push(at(down + finger * rate * 15 / 1000, :press(key, 80)))
      inputs.push(at(down + beat, :release(key)))
    }
  }

  inputs.extend([at(start + 29 * beat, :fill), at(start + 55 * beat, :ending)])
  inputs.sorted_by(timed => timed.at)
}

// Works a block at a time, as an audio callback would.
fn record(inputs: [TimedInput], frames: Size) -> List<i16> {
  var band = Band.new([styles.shuffle()], Options { rate }), synth = Synth.new(rate)
  var audio = List.filled(frames, i16(0))
  for start in 0..frames by 512 {
    end = min(start + 512, frames)
    before = band.chord
    band.play(inputs.filter(timed => start <= timed.at < end), end)
    synth.render(band.notes(), edit audio[start..end])
    if band.chord != before and band.chord is some(chord) {
      Console.print("{(F64(start) / F64(rate)).to_fixed(1)} s  {chord}")
    }
  }

  audio
}

fn wav_file(audio: [i16]) -> List<u8> {
  var file = copy "RIFF".bytes
  file.put_le32(u32(36 + 2 * audio.size))
  file.extend("WAVEfmt ")
  file.put_le32(16)  // The size of the format's fields.
  file.put_le16(1)   // Plain PCM.
  file.put_le16(1)   // One channel.
  file.put_le32(rate)
  file.put_le32(2 * rate)  // Bytes in a second.
  file.put_le16(2)         // Bytes in a frame.
  file.put_le16(16)        // Bits in a sample.
  file.extend("data")
  file.put_le32(u32(2 * audio.size))
  for sample in audio { file.put_le16(u16.wrap(sample)) }
  file
}

fn main() {
  io.save("saints.wav", wav_file(record(performance(), 78 * beat)))
  Console.print("Saved saints.wav")
}
