# Notes

## Open questions
- Should a chord that's read on the very frame where the ending runs out set off a kept start on a chord? For now it doesn't. A frame's reading comes before its tick, so the chord is read just before the band stops, and the band then waits for the next one.

## What must always hold
1. Every note that starts is stopped exactly once, even across chord and style changes, and where two songs join.
2. A handful of keys that isn't a chord leaves the previous chord playing.
3. A fill never shifts the barline.
4. The band never takes a voice from my melody.
5. No more notes sound at once than there are voices.
6. The bass and harmony play the chord that I fingered, moved by the transpose.
7. A style that's cut short or malformed is refused, and never crashes the keyboard.
8. Keys that make a chord in full fingering make the same chord in every fingering, and the bass note is always one of its notes.
9. Letting go of my latest grip, however unevenly, never gives a new easy chord.
10. Changing the fingering never itself starts or stops a note, changes the chord, or moves the beat.
11. Transposing never changes the chord that's shown, a drum's key, or the beat.
12. A tapped tempo never averages in a gap that's out of step.
13. A kept start never cuts the ending short, and acts once at most.

## Other rules
- A chord is read 40 ms after the last key goes down, and counts keys that have already come up again. If any have, the keys that are still down are read again once they've stayed as they are for 120 ms after that reading.
- Lifting fingers only changes the chord if the keys that are left make one, and stay as they are for 120 ms.
- A full chord needs three different notes. If it has two names, as C6 and Am7 do, the lowest key is the root where it can be, and otherwise the name that README.md lists first wins.
- A grip is the keys that go down during one 40 ms wait and are still down at its end, in any fingering. A wait that leaves none of them down makes no grip. A key that's pressed again with no release counts as going down.
- The reading after a press may give any easy chord. The 120 ms reading only gives one if the keys that are down are exactly the latest grip.
- Changing the fingering doesn't read the keys again, and leaves the bass note alone. A reading uses the fingering then in force, even one that's chosen on its own frame. Stopping, all-off and choosing a style keep the fingering.
- In on-bass fingering, the bass note is the reading's lowest key, even if that has already come up. In the others, a newly read chord's is its root. A handful that isn't a chord keeps the bass note.
- The chord and its bass note stay when the hand lifts, and when the band stops. Until the first one, only the drums play.
- When the chord changes, bass and harmony notes move to it at once, and a key that the stroke has in both chords is held. One that's within a 24th of a beat of its end is just stopped.
- When only the bass note changes, the bass moves in the same way. The harmony is left alone, so a note of it that has lost its voice doesn't come back then.
- A change of transpose moves the bass and harmony as a change of chord does. One of a whole octave or two, or to the same value, leaves them alone, so a note that has lost its voice doesn't come back then.
- Setting the transpose doesn't read the keys again, or start a band that's waiting for a chord. Stopping, all-off, and choosing a style or a fingering keep it.
- When voices run out, the melody outranks the bass, then the drums, then the harmony. A note takes the oldest voice of the lowest part that doesn't outrank it, and otherwise isn't played. But the bass and the harmony never take their own voices, and nor do drums that are struck together.
- A key that's pressed again while it's sounding is stopped, and started again at the transpose then in force, if that leaves it within 0 to 127. But a left-hand key that's still sounding from when the band was stopped just sounds on until it's released. Releasing a key that isn't down does nothing.
- Asking for the ending cuts an intro short at its next barline, and cancels a wait for a chord.
- A fill only plays in the main pattern. One that's asked for in a bar's last beat takes the whole next bar. The bar after a fill, and the main pattern's first bar after the intro, open with a crash.
- An intro or an ending that has begun is finished in its own style. A new style starts from its first bar.
- A tap that gives no tempo doesn't keep a waiting style from bringing its own. Choosing the same waiting style again is a new choice, so it outranks a tempo that was set in between.
- In the audio, a stopped note fades briefly, a pitch above half the rate is silent, and a loud mix is rounded off.

### Decided by the owner
- The melody may hold as many notes as there are voices, and the band gets what's left, which may be nothing.
- While the band is stopped, and isn't waiting for a chord, the whole keyboard is melody. So a left-hand key can take a voice from the right hand, and keys that are held as the band starts keep their voices.
- A chord with a brushed stray key is an unrecognized handful, until the stray is up and the rest have stayed down for 120 ms. If the stray was up before the first reading, those count from that reading.
- Styles have no checksum. Only one that's cut short or malformed is refused.
- A long note rings on through a change of style or the ending, unless its part plays again or the band stops.
- A chord that's held still doesn't start a band that's waiting for one. Any new reading of a chord does, even one that comes from lifting a finger.
- The bass and harmony only play notes of the chord, with no passing notes.
- A fill replaces only the drums, though when voices are short its drums may take the harmony's, as any drum may.
- Taps set the speed, and the count carries on from where it is.
- There's no limit on one call's notes, and a refused call keeps the last block's.
- A melody note that's held keeps its pitch when the transpose changes, and its key's release stops it.
- If two held keys ask for the same pitch after a change of transpose, the note is stopped and started again. It belongs to the newer key, so releasing the older one does nothing.
