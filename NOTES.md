# Notes

## Open questions
SPEC.md is a short brief, so these were decided without its owner.

- **Is the melody one voice or several?** Several. The player may hold as many notes as there are voices, and the band gets what's left, which may be nothing.
- **May the bass play passing notes?** No. Bass and harmony only play notes of the chord, so a pattern can't clash with any chord.
- **Does a fill change the bass and harmony?** No. It replaces only the drums.
- **Does tapping move the beat to the tap?** No. Taps set the speed, and the count carries on from where it is.

## What must always hold
1. Every note that starts is stopped exactly once, even across chord and style changes.
2. A handful of keys that isn't a chord leaves the previous chord playing.
3. A fill never shifts the barline.
4. The band never takes a voice from my melody.
5. No more notes sound at once than there are voices.
6. The bass and harmony play the chord that I gave them.
7. A style that's cut short or malformed is refused, and never crashes the keyboard.
