# Notes

## Open questions
There are none.

## What must always hold
1. Every note that starts is stopped exactly once, even across chord and style changes, and where two songs join.
2. A handful of keys that isn't a chord leaves the previous chord playing.
3. A fill never shifts the barline.
4. The band never takes a voice from my melody.
5. No more notes sound at once than there are voices.
6. The bass and harmony play the chord that I fingered, moved by the transpose.
7. A style that's cut short or malformed is refused, and never crashes the keyboard.
8. Keys that make a chord in full fingering make the same chord in every fingering, and the bass note is always one of its notes.
9. Letting go of my latest grip, however unevenly, never gives a new easy chord.
10. Changing the fingering never itself starts or stops a note, changes the chord, or moves the beat.
11. Transposing never changes the chord that's shown, a drum's key, or the beat.
12. A tapped tempo never averages in a gap that's out of step.
13. A kept start never cuts the ending short, and acts once at most.

## Other rules
These are the ones that neither SPEC.md nor README.md gives. The owner decided those that are marked *(owner)*.

### Reading the left hand
- The keys are read 40 ms after the last one goes down. That reading counts keys that have already come up again, even for the on-bass note, and uses the fingering then in force, even one that's chosen on its own frame.
- After a key comes up, those that are left are read once they've stayed as they are for 120 ms, which count from the 40 ms reading if the key came up before it. Only then can lifting a finger change the chord, or a chord be found that a brushed stray key had spoiled *(owner)*.
- A full chord needs three different notes. If it has two names, as C6 and Am7 do, the lowest key is the root where it can be, and otherwise the name that README.md lists first wins.
- Grips are made in every fingering. A 40 ms wait that leaves none of its keys down makes no grip, and a key that's pressed again with no release counts as going down.
- The chord and its bass note stay when the hand lifts, and when the band stops. Until the first one, only the drums play.

### Notes and voices
- When the chord, the bass note or the transpose changes, the band's notes move at once. A key that the stroke has both before and after is held, and a note that's within a 24th of a beat of its end is just stopped. A new bass note alone moves only the bass, and a transpose that changes by whole octaves, or not at all, moves nothing. A note that has lost its voice doesn't come back in a part that isn't moved.
- A long note rings on through a change of style or the ending, unless its part plays again or the band stops *(owner)*.
- When voices run out, the melody outranks the bass, then the drums, then the harmony. A note takes the oldest voice of the lowest part that doesn't outrank it, and otherwise isn't played. But the bass and the harmony never take their own voices, and nor do drums that are struck together.
- The melody may hold every voice, and leave the band none. That includes left-hand keys that were pressed while the band was stopped, which keep their voices as it starts *(owner)*.
- A key that's pressed again while it's sounding is stopped, and started again at the transpose then in force, if that leaves it within 0 to 127. But a left-hand key that's still sounding from when the band was stopped just sounds on until it's released. Releasing a key that isn't down does nothing.
- If two held keys ask for the same pitch after a change of transpose, the note is stopped and started again. It belongs to the newer key, so releasing the older one does nothing *(owner)*.
- In the audio, a stopped note fades briefly, a pitch above half the rate is silent, and a loud mix is rounded off.

### The song
- Any new reading of a chord starts a band that's waiting for one, even a reading that comes from lifting a finger. A chord that's held still doesn't, and nor does one that's read on the very frame where the ending runs out, since a frame's reading comes before its tick *(owner)*.
- Asking for the ending cuts an intro short at its next barline, and cancels a wait for a chord.
- An intro or an ending that has begun is finished in its own style. A new style starts from its first bar.
- A fill only plays in the main pattern. One that's asked for in a bar's last beat takes the whole next bar. The bar after a fill, and the main pattern's first bar after the intro, open with a crash.
- A fill replaces only the drums, though when voices are short its drums may take the harmony's, as any drum may *(owner)*.
- Taps set the speed, and the beat carries on from where it is *(owner)*.
- A tap that gives no tempo doesn't keep a waiting style from bringing its own. Choosing the same waiting style again is a new choice, so it outranks a tempo that was set in between.
