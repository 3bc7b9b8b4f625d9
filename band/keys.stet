// Starts and stops the melody's notes as keys go down and come up.

part of backingband

// This and `stop_key` repeat some of `handle`'s claims on the melody, on purpose. They're steps in
// its proof, which is otherwise too long for the prover to find.
fn Band.press(edit self, at: Frame, key: Key, velocity: Velocity) {
  spec is_heard = key >= old @split or old @form.transport is :stopped

  claim if not is_heard { identical(self, Band { ..old self, hand: @hand }) }
  claim @voices.melody_voices() <= (old @voices).melody_voices() + 1
  claim if (old @voices).melody_voices() < @voices.count {
    every voice, slot in old @voices.playing {
      if slot is some(note)
          and note.part is :melody
          and old @pressed_for[note.key] != key
          and note.key != key + @transpose {
        @voices.keeps(old @voices, voice) and @pressed_for[note.key] == old @pressed_for[note.key]
      }
    }
  }

  claim @voices.adds_to_melody(
    old @voices,
    event => event.at == at
      and (event.action is :stop
        or (event.note.key == key + @transpose and event.note.velocity == velocity)),
  )

  // The new note is this key's, and every other note is an old one with its old key.
  claim every voice, slot in @voices.playing {
    if slot is some(note) and note.key != key + @transpose {
      slot == old @voices.playing[voice] and @pressed_for[note.key] == old @pressed_for[note.key]
    }
  }

  claim every slot in @voices.playing {
    if is_heard and slot is some(note) and note.part is :melody {
      (@pressed_for[note.key] == key) == (note.key == key + @transpose)
    }
  }

  // A note that would fall outside 0 to 127 takes no voice. Only that key's own last note may end.
  claim if not (0 <= key + @transpose <= 127) {
    every voice, slot in old @voices.playing {
      @voices.keeps(old @voices, voice)
        or (@voices.playing[voice] is none
          and slot is some(note)
          and note.part is :melody
          and old @pressed_for[note.key] == key)
    }
  }

  if key < @split { @hand.press(at, key) }

  // With the band stopped, the left hand is heard too, as on a piano.
  if key < @split and @form.transport is not :stopped { return }

  @stop_key(at, key)
  pitch = Key.of(key + @transpose) else return
  @voices.start(at, Note { part: :melody, key: pitch, velocity })
  @pressed_for[pitch] = key
}

// Stops the melody note that a key started, if it's still sounding and still that key's.
fn Band.stop_key(edit self, at: Frame, key: Key) {
  claim @voices.adds_to_melody(
    old @voices,
    event => event.at == at and event.action is :stop and (old self).sounds(key, event.note.key),
  )
  claim @voices.melody_voices() <= (old @voices).melody_voices()
  claim every voice, slot in old @voices.playing {
    if slot is some(note) and note.part is :melody and @pressed_for[note.key] == key {
      @voices.playing[voice] is none
    } else {
      @voices.keeps(old @voices, voice)
    }
  }

  @voices.stop_where(at, note => note.part is :melody and @pressed_for[note.key] == key)
}
