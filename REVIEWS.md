# Reviews

## 2027-01-08, of 11178cb (after the transpose)
**No bug was found.**

### What was tried
All of it went through callers that aren't committed. Times below are in milliseconds, at a rate of 1,000.

- 4,000 random performances (3.9 million events), against a separate model of the rules, which also says who loses a voice. They had built-in and random styles, 1 to 32 voices, rates from 1,000 to 1,000,000, splits from 0 to 127, every input, and many inputs on the frame of a tick or a reading. Every note, chord, tempo and style agreed.
- Every handful of up to four keys from 35 to 59, in each fingering, with a transpose.
- The built-in styles cut short at every byte, and with each bit flipped. Style text with CR LF, a byte order mark, tabs, comments, huge numbers and mistakes. The largest style (33 MB) compiles, loads and plays a minute in 2 s.
- The audio at four rates, in blocks from one frame to the whole piece, which gave the same samples. The pitch of every third key from 21 up, the last frames before 2^55, the demo and the benchmark.
- Adding the package to a new project, running both of README's examples there, and releasing the first.

### For the owner to decide
None of these breaks a stated rule, but a user could notice each.

1. **A key that's still down can go silent.** Press 62 at 0, set the transpose to 2 at 100, and hold 60 from 200 to 300. Pitch 62 stops at 300, though key 62 is down until 1000. This is NOTES.md's second open question.
2. **A held melody note clashes with the band after a transpose.** Hold 72 over C, and set 1. The band moves to Db at once, and the melody stays on C. This is NOTES.md's first open question.
3. **A transpose on the very frame of a chord reading sounds a wrong chord briefly.** In pop, start and press 48 52 55 at 0. Change to 48 53 57 at 260, and set 1 at 300. At 300 the band starts Db (37, and 53 56 61 65), stops all of it but 61, and starts F#. The Synth does sound a note that starts and stops on one frame: a melody note like that was heard for 50 ms. A caller that rounds its inputs' times to 10 ms will meet this far more often than one that doesn't.
4. **When voices are short, a transpose can cost drum hits.** In pop with 2 voices, start and press 48 52 55 at 0, press 72 and 73 at 100, and release 72 at 200. The hat plays at 267 and the snare at 535. Set 2 at 250, and neither does, since the bass comes back and takes the free voice. A change of chord has the same rule, and no drum's key changes.
5. **A start on the frame where the ending runs out is lost.** In pop at tempo 120, start the ending at 0, so that it's over at 4000. A start at 4000 is ignored, and one at 4001 works, so two songs can't be joined exactly on the barline without a `:stop` first. `:start_on_chord` during an ending is dropped too.
6. **A program's first `stet release` with this package takes about 4 minutes** on four cores, even for README's first example, since it proves the package's claims again. `stet add` takes 20 s. Both were about the same before the transpose, and README.md mentions neither.

These gaps were seen too, and the owner has already accepted them: a stopped band's left hand takes the right hand's voice, a refused call keeps the last block's notes, and 3,321 of the 7,072 flipped bits load as a style. Those all played with as many stops as starts.

## 2027-01-08, of 190c5b1 (a second look, at what the first left out)
**No bug was found.**

### What was tried
All of it went through callers that aren't committed. Times are in milliseconds, and the style is pop.

- 28,800 chords from a made-up hand, judged by the chord that was meant and not by a model of the rules. Each fingering had fingers that land over 30 or 70 ms, and lift over 100 or 200. Every chord was right while it was held, and stayed right after a lift of 100 ms. Items 3 and 4 are about slower lifts.
- The package inside JavaScript, Wasm and Python libraries. Three two-minute performances had the same checksums of notes and samples in each, and from six Python threads too. A whole day of playing at 8,000 frames a second took 7 s, and no more memory than a minute did.
- The sound itself: each drum's level at six rates, the melody's false tones at three, and each built-in style under a loud right hand, from intro to ending. None of the styles clipped, and each died to exact silence.
- From another project: comparing and printing what a display asks for, styles in a constant, a copy of a band that's playing, and the text of refusals.
- Buttons that meet (style, tempo, start, fill and ending), missed and hurried taps, a stray key lifted on each side of the reading, and more mistakes in a style's text.

### For the owner to decide
1. **The cymbals fade away at high rates.** Against 44,100, the hat's sound below 16 kHz is 8 dB quieter at 96,000, and 15 dB at 192,000. The crash loses 7 and 10 dB, and the kick nothing. At 48,000 each is within 1 dB. README.md doesn't say that the rate changes the mix.
2. **A short chord with a brushed key can be lost, though NOTES.md reads as if it's taken.** Over F, press 48 49 52 55 at 1000, release 49 at 1010, and release the rest at 1150. C E G were down alone for 140 ms, but the band stays in F. The 120 ms count from the first reading (1040), and not from the stray's release. That's as the fingerings' ticket asked in its case 5, so it isn't a bug, but NOTES.md's two lines on it could say so.
3. **In easy fingering, a late finger and a slow lift give a wrong chord that stays.** Start, press 48 at 0 and 46 at 50, and release 48 at 600 and 46 at 750. Cm becomes Bb at 720, since the late key is a grip by itself. With 46 at 30 it stays Cm. README.md's "you can let go of Bb C one key at a time" needs them to have landed within 40 ms. It hit 17 of 2,400 chords with the slowest hand.
4. **In any fingering, a slow lift can change a four-note chord.** Start, press 45 48 52 55 at 0, release 45 at 600, and the rest at 730. Am7 becomes C at 720, and stays. That's NOTES.md's rule. It hit 10 to 16 of 2,400 chords when the fingers lifted over 200 ms.
5. **A style that's chosen during an ending starts the next song at the old tempo.** Start the ending at 0, choose the waltz at 100, and start again at 9000. The waltz plays at pop's 112, and not at its own 144, though it never played in the last song.
6. **Tapping again after a short pause gives a tempo that nobody tapped.** Tap at 0, 500, 1000 and 1500, and again at 3400, 3900, 4400 and 4900. Both runs are at 120, but the tempo is 71, since a pause of up to 2 s counts as a beat. One missed tap (0, 500, 1000, 2000, 2500) gives 96.
7. **At 8,000 frames a second, high melody notes have false tones.** They're 26 dB below key 84, and 17 dB below key 96. At 44,100 they were over 50 dB down, up to key 108.
