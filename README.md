# backingband
The backing band of a home keyboard, as a Stet package. Give it timed key presses, buttons and tempo taps. It recognizes the left hand's chords, and plays drums, bass and harmony that follow them on one beat clock. You get timed notes back, and 16-bit audio if you want it. It uses no clock, files or devices of its own.

## Start here
Add it with `stet add PATH/TO/THIS/FOLDER toy/backingband`, and then:

```stet
import toy/backingband { Band, Synth, TimedInput }
import toy/backingband/styles

fn main() {
  var band = Band.new(styles.all()), synth = Synth.new()
  var samples = List.filled(44_100, i16(0))  // One second. An audio callback would ask for less.

  inputs = [
    TimedInput { at: 0, input: :start_on_chord(:main) },
    TimedInput { at: 100, input: :press(45, 80) },  // A minor, one finger after another.
    TimedInput { at: 500, input: :press(48, 80) },
    TimedInput { at: 900, input: :press(52, 80) },
    TimedInput { at: 20_000, input: :press(76, 100) },  // The melody.
  ]

  band.play(inputs, until: band.now + samples.size)
  synth.render(band.notes(), edit samples)

  for event in band.notes() {
    Console.print("{event.at} {event.action} {event.note.part} {event.note.key}")
  }
}
```

Call `play` and `render` again for each block. Times are frames since the band was made, and a call's inputs have to be in order and inside its block, or it fails and changes nothing. The size of the blocks makes no difference to the notes or the audio. Send `:all_off` at the end, to stop what's still sounding.

To hear a whole tune, `stet run demo/main.stet` writes saints.wav.

## The keyboard
| Input | What it does |
|-|-|
| `:press(key, velocity)`, `:release(key)` | Keys are numbered as in MIDI. Those below the split choose the chord, and the rest are the melody |
| `:start(section)` | Starts now, from `:intro`, `:main` or `:ending` |
| `:start_on_chord(section)` | Starts when the left hand next plays a chord |
| `:fill` | Plays a drum fill from the next beat to the end of its bar |
| `:ending` | Plays the ending from the next barline, and then stops |
| `:stop`, `:all_off` | Stops the band now. `:all_off` stops the melody too |
| `:tap`, `:set_tempo(bpm)` | Sets the tempo, from 30 to 300 |
| `:select_style(index)` | Changes style at a barline. `styles.all()` has pop, waltz, shuffle and bossa |

- `Band.new(styles, Options { rate: 48_000, voices: 8, split: 55 })` changes the defaults, which are 44,100 frames a second, 16 voices (of at most 32) and middle C. Give `Synth.new` the same rate. If you only want notes, a rate of 1,000 counts in milliseconds.
- For a display, there are `band.chord`, `band.tempo()`, `band.style()` and `band.transport()`.
- The chords are major, m, 7, m7, maj7, sus4, dim, aug, m7b5, dim7, 6, m6 and sus2, in any inversion. 7, m7 and maj7 may leave out the fifth.
- A NoteEvent has a time, a start or a stop, a voice, and a note's part, key and velocity. Drums have their General MIDI keys.

## Writing a style
`compile_style(text)` returns a style's bytes, and `Style.decode(bytes)` loads them. The built-in ones in styles/ take 174 to 284 bytes each, and engine/style.stet describes the format.

```text
tempo 100
beats 2   # In a bar.
steps 2   # In a beat. It has to divide 24.

intro
rim     x. x.
main
kick    X. .. | X. .x
hat     .. x. | .. x.
bass    1- v- | 1- 35
harmony .x .x | .x 23
fill
snare   xx xX
ending
crash   X. ..
bass    1- --
harmony x- --
```

The settings and sections come in that order. A row has a symbol for each step, and spaces and `|` are only for the eye. A section is a whole number of bars, and the fill is one bar of drums. A dot is a rest, and a dash holds a bass or harmony note.

| Row | Symbols |
|-|-|
| `kick`, `snare`, `rim`, `hat`, `open_hat`, `low_tom`, `high_tom`, `crash` | `x`, or `X` for an accent |
| `bass` | `1`, `3`, `5` and `8` are the root, third, fifth and octave, and `v` is the fifth below. `7` is the seventh or sixth, or the octave if the chord has neither |
| `harmony` | `1` to `6` are the chord's notes, counted up from the E below middle C, and `x` is the first four together |

## What's proved
- A voice only starts a note when it's silent, and only stops the note that it's playing, whatever the inputs. After `:all_off` nothing is sounding, so every note has been stopped exactly once. That the band's notes also end by themselves, and on time, is only tested.
- No event uses a voice beyond the number that you asked for.
- The band's own playing, and every input but the keys and `:all_off`, neither starts nor stops a melody note. A melody note that asks for a voice always gets one.
- Reading keys that aren't recognized as a chord changes neither the chord nor any note. Which keys are a chord is tested, on every set of the twelve notes, and the waits for fingers are tested by example.
- Asking for a fill leaves the clock and the place in the song alone, and each tick moves that place on just as it would have without the fill. A bar only gives way to the next after its last tick, and the clock adds a tick's exact length each time. That a whole performance keeps the same time with and without its fills is only tested.
- Any tone of a bass or harmony pattern, fitted to any chord, is a note of that chord. That the sounding notes move when the chord changes is only tested.
- `play` refuses exactly the calls that are mistimed or name a missing style, and then changes nothing.
- No bytes can crash `Style.decode`. Which bytes it accepts is only tested, and there's no checksum, so a flipped bit can give a different style.
- `Synth.render` never allocates.

The audio, tap tempo, the style notation and the order of the sections are only tested, and tests/rules.tests tries the rules above on random performances. Outside the decoder, a few indexes and sums are checked at run time.

## Speed
`stet build bench/main.stet -o tmp/bench` builds a benchmark that plays an hour at 48 kHz, in blocks of 128 frames. On one core with AVX-512, the notes took 0.05 s. With audio it took 2.4 s, or 7 s with all 32 voices sounding. `play` reuses one list for its notes, and only allocates when that has to grow.
