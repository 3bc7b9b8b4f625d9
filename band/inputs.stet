// What each input does to a Band.

part of backingband

fn Band.handle(edit self, at: Frame, input: Input) {
  require not (input is :select_style(chosen) and chosen >= @form.styles.size)

  spec lowest_key = if old @form.transport is :stopped { 0 } else { old @split }

  claim @slash_chord == old @slash_chord
  claim if (old self).is_steady([TimedInput { at, input }]) { @keeps_barlines(old self) }
  claim identical(@timekeeper(), (old self).timekeeper().given(TimedInput { at, input }))
  claim if input is :fill { identical(@timekeeper(), (old self).timekeeper()) }
  claim identical(@hand, moved(old @hand, @split, TimedInput { at, input }))
  claim if input is :fill { identical(self, Band { ..old self, form: @form }) }
  claim if input is :fill { @form.is_same_but_for_fills(old @form) }

  // A change of fingering changes nothing else: no note, chord or beat, and no wait for the keys.
  claim if input is :set_fingering(fingering) {
    @fingering() == fingering
      and identical(self, Band { ..old self, hand: @hand })
      and @hand.settles_at() == (old @hand).settles_at()
  } else {
    @fingering() == (old self).fingering()
  }

  // A change of transpose changes nothing else but the notes, and by whole octaves not even those.
  claim if input is :set_transpose(transpose) {
    identical(self, Band { ..old self, transpose, voices: @voices })
      and if (transpose - old @transpose) % 12 == 0 { identical(@voices, old @voices) }
  } else {
    @transpose == old @transpose
  }

  // A start touches no note and no beat of a song that's under way. It's kept if that song is
  // ending.
  claim if input is :start(_) | :start_on_chord(_) and (old @form).is_running() {
    identical(self, Band { ..old self, form: @form }) and @form.is_same_song(old @form)
  }

  claim @form.after_ending == match input {
    :start(section) if (old self).is_ending() => :starting(section)
    :start_on_chord(section) if (old self).is_ending() => :waiting_for_chord(section)
    :ending | :stop | :all_off => :stopped
    else => old @form.after_ending
  }

  claim if input is :all_off { @is_idle() and @is_silent() }
  claim if not touches_keys(input) { @voices.keeps_melody(old @voices) }
  claim if (old @form).plays_on() and not ends_the_song(input) { @form.plays_on() }
  claim @voices.adds_to_melody(
    old @voices,
    event => causes(
      TimedInput { at, input },
      event,
      @transpose,
      lowest_key,
      key => (old self).sounds(key, event.note.key),
    ),
  )
  claim if input is :press(key, velocity) and key >= lowest_key and 0 <= key + @transpose <= 127 {
    @has_started(at, key + @transpose, velocity) and @sounds(key, key + @transpose)
  }

  claim @voices.melody_voices()
    <= (old @voices).melody_voices() + Int(is_melody_press(input, lowest_key))
  claim if (old @voices).melody_voices() < @voices.count or not is_melody_press(input, lowest_key) {
    every voice, slot in old @voices.playing {
      if slot is some(note)
          and note.part is :melody
          and not touches_key(input, old @pressed_for[note.key])
          and not asks_for_pitch(input, @transpose, note.key, lowest_key) {
        @voices.keeps(old @voices, voice) and @pressed_for[note.key] == old @pressed_for[note.key]
      }
    }
  }

  // A melody note is either the one that's just been pressed, or an old one whose key isn't let go.
  claim every voice, slot in @voices.playing {
    if slot is some(note) and note.part is :melody {
      key = @pressed_for[note.key]
      if input is :press(pressed, _) and pressed == key and key >= lowest_key {
        note.key == key + @transpose
      } else {
        slot == old @voices.playing[voice]
          and key == old @pressed_for[note.key]
          and input != :release(key)
      }
    }
  }

  match input {
    :press(key, velocity) => @press(at, key, velocity)
    :release(key) => {
      @hand.release(at, key)
      @stop_key(at, key)
    }
    :start(section) if @form.is_running() => @form.keep_start(:starting(section))
    :start(section) => @start(at, section)
    :start_on_chord(section) if @form.is_running() => @form.keep_start(:waiting_for_chord(section))
    :start_on_chord(section) => @form.wait_for_chord(section)
    :fill => @form.ask_for_fill()
    :ending => @form.ask_for_ending()
    :stop => @end_song(at, :stopped)
    :all_off => {
      @end_song(at, :stopped)
      @hand.forget()
      @voices.stop_where(at, _ => true)
    }
    :tap => if @taps.tap(at) is some(tempo) { @set_tempo(tempo) }
    :set_tempo(tempo) => @set_tempo(tempo)
    :select_style(index) => {
      @form.select_style(index)
      if @form.transport is not :playing(_) { @clock.set_tempo(@form.styles[index].tempo()) }
    }
    :set_fingering(fingering) => @hand.set_fingering(fingering)
    :set_transpose(transpose) => @set_transpose(at, transpose)
  }
}

fn Band.set_tempo(edit self, tempo: Tempo) {
  @clock.set_tempo(tempo)
  @form.keep_players_tempo()
}
