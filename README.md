# backingband
This Stet package is the backing band of a home keyboard, for programs such as a toy instrument or a music game. You give it timed key presses, buttons and tempo taps. It recognizes the left hand's chords, and plays drums, bass and harmony that follow them on one beat clock. You get timed notes back, and 16-bit audio if you want it. It uses no clock, files or devices of its own.

## Start here
In your own project, run `stet add PATH/TO/THIS/FOLDER toy/backingband`, and save this as src/main.stet. It plays one second of the pop style in A minor.

```stet
import toy/backingband { Band, Synth, TimedInput }
import toy/backingband/styles

fn main() {
  var band = Band.new(styles.all()), synth = Synth.new()
  var samples = List.filled(44_100, i16(0))  // One second. An audio callback would ask for less.

  inputs = [
    TimedInput { at: 0, input: :start_on_chord(:main) },
    TimedInput { at: 100, input: :press(45, 80) },  // A minor, one finger after another.
    TimedInput { at: 500, input: :press(48, 80) },
    TimedInput { at: 900, input: :press(52, 80) },
    TimedInput { at: 20_000, input: :press(76, 100) },  // The melody.
  ]

  band.play(inputs, until: band.now + samples.size)
  synth.render(band.notes(), edit samples)

  for event in band.notes() {
    Console.print("{event.at} {event.action} {event.note.part} {event.note.key}")
  }
}
```

`stet run src/main.stet` prints each note's frame, action, part and key, and begins like this:

```text
2664 start bass 33
2664 start drums 36
2664 start drums 42
2664 start harmony 52
2664 start harmony 57
2664 start harmony 60
2664 start harmony 64
8570 stop drums 42
```

Call `play` and `render` again for each block. Times are frames since the band was made, and a call's inputs have to be in order and inside its block, or it fails and changes nothing. `band.notes()` then still has the last block's notes, so don't send them on again. The size of the blocks makes no difference to the notes or the audio, and there's no limit on one call's notes. Send `:all_off` at the end, to stop what's still sounding.

To hear a whole tune, run `stet run demo/main.stet` in this package's folder, which writes saints.wav.

A program's first `stet release` with this package takes minutes, since it proves the package's claims again.

## The keyboard
| Input | What it does |
|-|-|
| `:press(key, velocity)`, `:release(key)` | Keys are numbered as in MIDI. Those below the split choose the chord, and the rest are the melody |
| `:start(section)` | Starts from `:intro`, `:main` or `:ending`, now or after an ending that's on its way |
| `:start_on_chord(section)` | Starts when the left hand next plays a chord |
| `:fill` | Plays a drum fill from the next beat to the end of its bar |
| `:ending` | Plays the ending from the next barline, and then stops |
| `:stop`, `:all_off` | Stops the band now. `:all_off` stops the melody too |
| `:tap`, `:set_tempo(bpm)` | Sets the tempo, from 30 to 300 |
| `:select_style(index)` | Changes style at a barline. `styles.all()` has pop, waltz, shuffle and bossa |
| `:set_fingering(fingering)` | Chooses `:full`, `:easy` or `:on_bass`, from the next time that the keys are read |
| `:set_transpose(semitones)` | Sets the transpose, from -12 to 12. It's the new value, and not a step |

- While the band is stopped, and isn't waiting for a chord, the whole keyboard is melody. So a left-hand key can then take a voice from the right hand.
- `Band.new(styles, Options { rate: 48_000, voices: 8, split: 55, fingering: :easy, transpose: 2 })` changes the defaults, which are 44,100 frames a second, 16 voices (of at most 32), middle C, full fingering and a transpose of 0. Give `Synth.new` the same rate. If you only want notes, a rate of 1,000 counts in milliseconds.
- From 44,100 to 192,000 frames a second, a drum hit's sound below 16 kHz is within 2 dB of what it is at 44,100, and the whole of it is at most 2 dB louder. Outside that range the mix may differ, and at low rates high notes have false tones.
- For a display, there are `band.chord`, `band.slash_chord`, `band.fingering()`, `band.transpose`, `band.tempo()`, `band.style()` and `band.transport()`.
- The chords are major, m, 7, m7, maj7, sus4, dim, aug, m7b5, dim7, 6, m6 and sus2, in any inversion. 7, m7 and maj7 may leave out the fifth.
- A NoteEvent has a time, a start or a stop, a voice, and a note's part, key and velocity. Drums have their General MIDI keys.

## Joining two songs
Once the ending has been asked for or started, a `:start` or `:start_on_chord` is *kept*. The ending plays whole, and the start acts on the frame where it runs out, as if it were sent just after the band had stopped there. The latest one wins, and `:stop`, `:all_off` or another `:ending` cancels it. Any other start while the band is playing is ignored.

## The tempo
**A style** that's chosen while the band isn't playing brings its tempo at once. One that begins while the band plays on keeps the running tempo. If a different style is still waiting to begin when the band stops, for any reason, it brings its tempo on that frame, unless a tempo was set or tapped after the latest choice of style.

**A tapped tempo** is the average of the taps that are counted, which are the last five at most, to the nearest whole beat a minute.

- A tap less than 0.2 s after the last is a bounce, and is ignored.
- A tap after a pause of over 2 s leaves the tempo alone, and is the first of a new count.
- So is one that's *out of step*: the count has two taps or more, and the new gap is over 5/3 of their exact average gap, or under 3/5 of it. A missed tap doesn't slow the band, and two taps at a very different speed set that speed.

## Fingerings
**Full** takes three or more of a chord's notes, and the bass plays its root. Keys that make a full chord make the same one in the other two fingerings.

**Easy** also takes these. The first row that fits the whole handful wins, and only the first allows doubled notes.

| Keys | Chord | For example, from low to high |
|-|-|-|
| One key, or one note in several octaves | its major | C is C |
| A key and the nearest black key below it | the upper key's minor | Bb C is Cm, and Eb F# is F#m |
| A key and the nearest white key below it | the upper key's 7 | B C is C7 |
| A key and both of those | the upper key's m7 | Bb B C is Cm7 |
| Two keys 4 or 7 semitones apart | the lower key's major | C E is C, and so is C G |
| Two keys 3 semitones apart | the lower key's minor | A C is Am |

```stet
import toy/backingband { Band, Options, TimedInput }
import toy/backingband/styles

fn main() {
  var band = Band.new(styles.all(), Options { rate: 1000, fingering: :easy })

  // Adds a finger each second, and prints C, Cm and Cm7.
  for key in [48, 46, 47] {
    band.play([TimedInput { at: band.now, input: :press(key, 80) }], until: band.now + 1000)
    if band.chord is some(chord) { Console.print("{chord}") }
  }
}
```

Keys that go down together, and are still down when they're read 40 ms later, are a grip. Lifting fingers only gives an easy chord if what's left is exactly the latest grip. So you can press F before you let go of C and get F, or let go of Bb C one key at a time and stay in Cm, provided that the two went down within 40 ms of each other.

A key that lands later than that is a grip by itself. If Bb lands 50 ms after C, and is left down alone for over 120 ms as the hand lifts, Cm becomes Bb, since the keys can't tell that from a change to Bb.

**On-bass** reads chords as full does, and the lowest key gives the bass note. After E G C, `band.chord` is C, and `band.slash_chord` prints as "C/E" and has a `bass_note` of 4, counting from C as 0. There's no slash when the bass note is the root.

## Transposing
With a transpose of 2, a song that's fingered in C sounds in D.

- **The melody** sounds that many semitones higher or lower, and its events carry the moved key. So does the left hand while the band is stopped. A note that would fall outside 0 to 127 isn't played. One that's held keeps its pitch when the transpose changes.
- **The split, the fingerings and the display** go by the keys as they're pressed, so `band.chord` still matches the songbook.
- **The bass and harmony** play the moved chord in their usual ranges, so 12 or -12 moves only the melody. They move as soon as the transpose changes. Drums keep their keys, but when voices are short, a bass note that comes back may leave them without one.

## Writing a style
`compile_style(text)` returns a style's bytes, and `Style.decode(bytes)` loads them. The built-in ones in styles/ take 174 to 284 bytes each, and engine/style.stet describes the format. Bytes that are cut short or malformed are refused, but there's no checksum, so a flipped bit can give a different style.

```text
tempo 100
beats 2   # In a bar.
steps 2   # In a beat. It has to divide 24.

intro
rim     x. x.
main
kick    X. .. | X. .x
hat     .. x. | .. x.
bass    1- v- | 1- 35
harmony .x .x | .x 23
fill
snare   xx xX
ending
crash   X. ..
bass    1- --
harmony x- --
```

The settings and sections come in that order. A row has a symbol for each step, and spaces and `|` are only for the eye. A section is a whole number of bars, and the fill is one bar of drums. A dot is a rest, and a dash holds a bass or harmony note.

| Row | Symbols |
|-|-|
| `kick`, `snare`, `rim`, `hat`, `open_hat`, `low_tom`, `high_tom`, `crash` | `x`, or `X` for an accent |
| `bass` | `1` is the bass note, which is the root unless on-bass fingering chose another, and `8` is the octave above it. `3` and `5` are the root's third and fifth, and `v` is the fifth below. `7` is the seventh or sixth, or the root's octave if the chord has neither |
| `harmony` | `1` to `6` are the chord's notes, counted up from the E below middle C, and `x` is the first four together |

## What's proved
These hold for any styles and options. Some are proved of a whole call of `play`, and others of each input, tick or reading within it. A *tick* is a 24th of a beat, and a *reading* is a look at the left hand's keys, after a wait for the fingers.

- **Notes pair up.** A voice only starts a note when it's silent, and only stops the note that it's playing. After `:all_off` nothing is sounding. No event uses a voice beyond the number that you asked for.
- **The melody is the player's.** A right-hand key starts its transposed note on its own frame, if that's within 0 to 127, and is silent once it's released. The band never starts or stops a melody note, or takes its voice. A note sounds on until its own key is touched, `:all_off` is sent, or a new melody note needs its pitch or finds that the melody has every voice.
- **The chord is the last one that was read.** A reading that finds none keeps the chord and its bass note, and changes no note. A handful is judged whole: the chord has every key's note, except that in easy fingering it may leave out the nearest black and white notes below its root. Once the hand has settled on a full chord, that's the band's chord.
- **The fingerings agree.** A full chord is the same in each, and only easy fingering finds any other. The bass note is always a note of the chord. Letting go of the latest grip gives no easy chord, unless the left hand has pressed a key since that grip was read.
- **Settings disturb nothing else.** Only their own inputs change the fingering and the transpose. Neither input reads the keys, starts the band, touches a melody note, moves the beat, or changes the chord and bass note that are shown. A change of fingering touches no note at all, and nor does a change of transpose by whole octaves.
- **The bass and harmony only play notes of the current chord,** moved by the transpose. A change of chord or transpose holds each note that the pattern still has, unless the bass needs a harmony note's voice. The band only sounds while it's playing, and none of its notes outlasts its length.
- **Fills never shift the barline.** The beat, the tempo, the style and the place in the song are just what they'd have been without them. No bar gives way to the next before its last tick.
- **A kept start leaves the ending whole.** It only acts on the frame where the ending runs out, and at most once. Which starts are kept, and what cancels them, is as "Joining two songs" says.
- **Taps give the tempo that "The tempo" describes,** or none for a bounce, a long pause or a tap that's out of step.
- **Bad input can't crash it.** No bytes can crash `Style.decode`, and no input or style can make `play` panic or loop forever, though it can run out of memory. `play` refuses exactly the calls that are mistimed or name a missing style, and `Synth.render` exactly those that are mistimed. A refused call changes nothing, and `render` never allocates.

Three things are checked at run time, and panic. `Band.new` needs at least one style, a Synth lasts for 2^55 frames (over a thousand years), and the built-in styles have to load.

## What's only tested
A band that never played an accompaniment would meet those proofs. These are only tested:

- The style's notes are played at all, on the right frames, with the right keys and for their full lengths. Events are in order and inside their block, and the size of the blocks makes no difference.
- Each handful makes the right chord, with the right notes and name, after the right wait. Lifting other keys only gives an easy chord when exactly the grip is left.
- The sections come in order, and a style brings its tempo when it should.
- A fill plays its drums and leaves the bass and harmony alone, and a transpose leaves the drums alone. Both are tested with voices to spare.
- The right one of the band's notes gives up its voice.
- The notation compiles as described, and the right bytes are refused.
- The audio sounds as it should, which includes the drums' levels at high rates.

## Working on it
`stet test` runs the tests in seconds. A change has to pass `stet prove --thorough`, and then `stet test --thorough --scripts`. NOTES.md has the finer rules.

| Where | What's there |
|-|-|
| backingband.stet, styles.stet | The public interface, with the main claims, and the built-in styles |
| band/ | Band's private methods, which join up the engine's modules |
| engine/ | A module for each job, such as the hand, the form of the song, the voices and the synth |
| rules/ | The terms that Band's claims use |
| tests/ | A file for each subject. rules.tests tries random performances, and model.tests compares them with a plain model of the band |

The specification functions, the `Timekeeper` in rules/timing.stet and the tests' models look like copies of the code on purpose. Keep them apart from it, so that one slip can't change both.

## Speed
`stet build bench/main.stet -o tmp/bench` builds a benchmark that plays an hour at 48 kHz, in blocks of 128 frames. On one core with AVX-512, the notes took 0.05 s. With audio it took 2.4 s, or 7 s with all 32 voices sounding. `play` reuses one list for its notes, and only allocates when that has to grow. `Synth.new` allocates a table of noise, which takes 17 KB up to 44,100 frames a second, and 72 KB at 192,000.
