# Reviews

## 2027-01-08, of 11178cb (after the transpose)
**No bug was found.**

### What was tried
All of it went through callers that aren't committed. Times below are in milliseconds, at a rate of 1,000.

- 4,000 random performances (3.9 million events), against a separate model of the rules, which also says who loses a voice. They had built-in and random styles, 1 to 32 voices, rates from 1,000 to 1,000,000, splits from 0 to 127, every input, and many inputs on the frame of a tick or a reading. Every note, chord, tempo and style agreed.
- Every handful of up to four keys from 35 to 59, in each fingering, with a transpose.
- The built-in styles cut short at every byte, and with each bit flipped. Style text with CR LF, a byte order mark, tabs, comments, huge numbers and mistakes. The largest style (33 MB) compiles, loads and plays a minute in 2 s.
- The audio at four rates, in blocks from one frame to the whole piece, which gave the same samples. The pitch of every third key from 21 up, the last frames before 2^55, the demo and the benchmark.
- Adding the package to a new project, running both of README's examples there, and releasing the first.

### For the owner to decide
None of these breaks a stated rule, but a user could notice each.

1. **A key that's still down can go silent.** Press 62 at 0, set the transpose to 2 at 100, and hold 60 from 200 to 300. Pitch 62 stops at 300, though key 62 is down until 1000. This is NOTES.md's second open question.
2. **A held melody note clashes with the band after a transpose.** Hold 72 over C, and set 1. The band moves to Db at once, and the melody stays on C. This is NOTES.md's first open question.
3. **A transpose on the very frame of a chord reading sounds a wrong chord briefly.** In pop, start and press 48 52 55 at 0. Change to 48 53 57 at 260, and set 1 at 300. At 300 the band starts Db (37, and 53 56 61 65), stops all of it but 61, and starts F#. The Synth does sound a note that starts and stops on one frame: a melody note like that was heard for 50 ms. A caller that rounds its inputs' times to 10 ms will meet this far more often than one that doesn't.
4. **When voices are short, a transpose can cost drum hits.** In pop with 2 voices, start and press 48 52 55 at 0, press 72 and 73 at 100, and release 72 at 200. The hat plays at 267 and the snare at 535. Set 2 at 250, and neither does, since the bass comes back and takes the free voice. A change of chord has the same rule, and no drum's key changes.
5. **A start on the frame where the ending runs out is lost.** In pop at tempo 120, start the ending at 0, so that it's over at 4000. A start at 4000 is ignored, and one at 4001 works, so two songs can't be joined exactly on the barline without a `:stop` first. `:start_on_chord` during an ending is dropped too.
6. **A program's first `stet release` with this package takes about 4 minutes** on four cores, even for README's first example, since it proves the package's claims again. `stet add` takes 20 s. Both were about the same before the transpose, and README.md mentions neither.

These gaps were seen too, and the owner has already accepted them: a stopped band's left hand takes the right hand's voice, a refused call keeps the last block's notes, and 3,321 of the 7,072 flipped bits load as a style. Those all played with as many stops as starts.
