# Notes

## Open questions
SPEC.md is a short brief, so these were decided without its owner.

- **Is the melody one voice or several?** Several. The player may hold as many notes as there are voices, and the band gets what's left, which may be nothing.
- **Is the left hand part of the melody while the band is stopped?** Yes. So if the melody has every voice, a left-hand key can then take one from the right hand. Keys that are held as the band starts keep their voices too, so with four voices a held triad leaves one for the right hand and the band together. If the spec's "accompaniment" includes the left hand, its notes should rank below the right hand's.
- **Is a chord with a brushed stray key an unrecognized handful?** Yes, until the stray is up and the rest have stayed down for 120 ms. Taking the rest at once would be quicker, but would let a slap of wrong keys change the chord.
- **Should a damaged style always be refused?** Only one that's cut short or malformed is. There's no checksum, so nearly half of the one-bit changes to the pop style load as a different style.
- **Does a long note end at a change of style, or at the ending?** No. It rings on for its length, unless its part plays again or the band stops.
- **Does a chord that's already down start a band that's waiting for one?** Not while it's held still. Any new reading of a chord does, even one that comes from lifting a finger.
- **May the bass play passing notes?** No. Bass and harmony only play notes of the chord, so a pattern can't clash with any chord.
- **Does a fill change the bass and harmony?** No. It replaces only the drums, though when voices are short its drums may take the harmony's, as any drum may.
- **Does tapping move the beat to the tap?** No. Taps set the speed, and the count carries on from where it is.

## What must always hold
1. Every note that starts is stopped exactly once, even across chord and style changes.
2. A handful of keys that isn't a chord leaves the previous chord playing.
3. A fill never shifts the barline.
4. The band never takes a voice from my melody.
5. No more notes sound at once than there are voices.
6. The bass and harmony play the chord that I gave them.
7. A style that's cut short or malformed is refused, and never crashes the keyboard.

## Other rules
- A chord is read 40 ms after the last key goes down, and counts keys that have already come up again. If any have, the keys that are still down are read again once they've stayed as they are for 120 ms.
- Lifting fingers only changes the chord if the keys that are left make one, and stay as they are for 120 ms.
- A chord needs three different notes. If it has two names, as C6 and Am7 do, the lowest key is the root where it can be, and otherwise the name that README.md lists first wins.
- The chord stays when the hand lifts, and when the band stops. Until the first one, only the drums play.
- When the chord changes, bass and harmony notes move to it at once, and a key that the stroke has in both chords is held. One that's within a 24th of a beat of its end is just stopped.
- While the band is stopped, and isn't waiting for a chord, the left hand's keys sound as melody too.
- When voices run out, the melody outranks the bass, then the drums, then the harmony. A note takes the oldest voice of the lowest part that doesn't outrank it, and otherwise isn't played. But the bass and the harmony never take their own voices, and nor do drums that are struck together.
- A key that's pressed again while it's sounding is stopped and started again. But a left-hand key that's still sounding from when the band was stopped just sounds on until it's released. Releasing a key that isn't down does nothing.
- A start is ignored while the band is playing, even in its ending.
- Asking for the ending cuts an intro short at its next barline, and cancels a wait for a chord.
- A fill only plays in the main pattern. One that's asked for in a bar's last beat takes the whole next bar. The bar after a fill, and the main pattern's first bar after the intro, open with a crash.
- An intro or an ending that has begun is finished in its own style. A new style starts from its first bar.
- Choosing a style sets the tempo to the style's, unless the band is playing.
- The tapped tempo is the average of the last five taps, to the nearest whole beat a minute. A tap within 0.2 s of the last is ignored, and a pause of over 2 s starts the count again.
- In the audio, a stopped note fades briefly, a pitch above half the rate is silent, and a loud mix is rounded off.
