// A home keyboard's backing band. A Band takes timed inputs and returns timed notes, and a Synth
// turns those into audio. README.md has an example.

pub module

// `play` claims that it never panics, in place of a `must` line here. With such a line, or a guard
// under another module's that needs a long claim, `stet add` may spend minutes on Band's proofs.

import ./engine/beat { BeatClock, Taps }
import ./engine/chords { is_in_chord }
import ./engine/drummer { Drummer }
import ./engine/form { Form, Standby }
import ./engine/hand { Hand }
import ./engine/notation
import ./engine/notes
import ./engine/player { Player }
import ./engine/style { Drum, Step }
import ./engine/synth
import ./engine/voices { Voices }

part rules/bending, rules/left_hand, rules/lengths, rules/melody, rules/timing

pub type Frame = notes.Frame
pub type Rate = notes.Rate
pub type Key = notes.Key
pub type Velocity = notes.Velocity
pub type PitchClass = notes.PitchClass
pub type Transpose = notes.Transpose
pub type Part = notes.Part
pub type Note = notes.Note
pub type Voice = notes.Voice
pub type VoiceCount = notes.VoiceCount
pub type Action = notes.Action
pub type NoteEvent = notes.NoteEvent

pub type NoteMask = chords.NoteMask
pub type Chord = chords.Chord
pub type SlashChord = chords.SlashChord
pub type Quality = chords.Quality
pub type Interval = chords.Interval
pub type Fingering = hand.Fingering

pub type Tempo = notes.Tempo
pub type Section = form.Section
pub type Position = form.Position
pub type Transport = form.Transport

pub type Style = style.Style
pub type StyleError = style.StyleError
pub type NotationError = notation.NotationError

pub type Synth = synth.Synth
pub type MistimedNote = synth.MistimedNote

// Turns a style's text into the bytes that `Style.decode` reads. README.md has the notation.
pub fn compile_style(text: Str) -> List<u8> fails NotationError { notation.compile(text) }

// Something that the player does.
pub type Input =
  | press(Key, Velocity)
  | release(Key)
  // Starts the band now. One that's playing ignores it, unless its ending has been asked for or
  // started. The latest start of either kind is then kept, and acts as the ending runs out.
  | start(Section)
  // Starts the band when the left hand next plays a chord.
  | start_on_chord(Section)
  // Plays a drum fill from the next beat to the end of its bar.
  | fill
  // Plays the ending from the next barline, and then stops. It cancels a kept start, as the next
  // two do.
  | ending
  // Stops the band now, and leaves the melody sounding.
  | stop
  // Stops the band and the melody, and forgets which keys are down.
  | all_off
  | tap
  | set_tempo(Tempo)
  // Chooses one of the band's styles by its position. A band that's playing changes at a barline,
  // and keeps its tempo. One that isn't playing, or that stops first, takes the style's.
  | select_style(Size)
  // Applies from the next reading of the left hand's keys, and doesn't cause one.
  | set_fingering(Fingering)
  // Gives the new value, and not a step. A melody note that's held keeps its pitch.
  | set_transpose(Transpose)

pub data TimedInput { at: Frame, input: Input }

pub data Options {
  rate: Rate = 44_100,
  voices: VoiceCount = 16,
  // Keys below this one choose the chord, and the rest play the melody.
  split: Key = 60,
  fingering: Fingering = :full,
  transpose: Transpose = 0,
}

// Why a call of `play` was refused. The number is a position in its list of inputs.
pub type PlayError = until_is_past | mistimed_input(Size) | no_such_style(Size)

PlayError is Shown {
  fn text(self) -> Text {
    match self {
      :until_is_past => "the band has already played past that time"
      :mistimed_input(index) => "input {index} is out of order, or outside the time being played"
      :no_such_style(index) => "input {index} selects a style that the band doesn't have"
    }
  }
}

pub type Band {
  // The first frame that hasn't been played.
  pub readonly now: Frame = 0,
  // The last chord that was recognized, as it was fingered.
  pub readonly chord: Chord? = none,
  // The same chord, with its bass note.
  pub readonly slash_chord: SlashChord? = none,
  pub readonly transpose: Transpose,
  // For each pitch that the melody is sounding, the key that was pressed for it. The transpose may
  // have changed since.
  pressed_for: [Key; 128] = [0; 128],
  split: Key,
  hand: Hand,
  taps: Taps,
  clock: BeatClock,
  form: Form,
  drummer: Drummer = Drummer.new(),
  bass: Player = Player.new(:bass),
  harmony: Player = Player.new(:harmony),
  voices: Voices,
}
  claim @bass.role is :bass and @harmony.role is :harmony
  claim @chord == @slash_chord?.chord
  // Once the left hand has settled on a full chord, that's the band's chord. Its bass note may be
  // from an earlier fingering.
  claim if @hand.settles_at() is none and @hand.chord() is some(held) { @chord == held.chord }
  claim every key: Key {
    if @hand.is_down(key) { key < @split }
  }
  // Each bass or harmony note that's sounding is a note of the current chord, moved by the
  // transpose.
  claim every slot in @voices.playing {
    if slot is some(note) and note.part is :bass | :harmony {
      @chord is some(chord) and is_in_chord(note.key - @transpose, chord)
    }
  }
  // Each of the band's notes has a count of ticks that will stop it.
  claim every slot in @voices.playing {
    if slot is some(note) and note.part is not :melody {
      @form.transport is :playing(_) and @ticks_left(note) > 0
    }
  }
  claim @form.transport is :playing(_) or (@bass.ticks_left == 0 and @harmony.ticks_left == 0)
  // Only a tick changes that count. No input or change of chord can prolong a note.
  claim every method except [play, run_until, tick] { @has_counted(old self, 0) }
  // Only an input can leave a start to be kept.
  claim every method except [play, handle] {
    @form.after_ending is :stopped or @form.after_ending == old @form.after_ending
  }

// Returns a band that's stopped, with the first style selected.
pub fn Band.new(take styles: List<Style>, options: Options = Options {}) -> Band {
  require not styles.is_empty()

  claim result.history().is_empty() and result.voices.count == options.voices
  claim result.split == options.split and result.clock.rate == options.rate
  claim result.transpose == options.transpose

  Band {
    transpose: options.transpose,
    split: options.split,
    hand: Hand.new(options.rate, options.fingering),
    taps: Taps.new(options.rate),
    clock: BeatClock.new(options.rate, styles[0].tempo()),
    form: Form.new(styles),
    voices: Voices.new(options.voices),
  }
}

pub fn Band.tempo(self) -> Tempo { @clock.tempo }

// Returns the position of the style that's in use, in the band's list.
pub fn Band.style(self) -> Size { @form.style }

pub fn Band.transport(self) -> Transport { @form.transport }

pub fn Band.fingering(self) -> Fingering { @hand.fingering }

// The chord that the bass and harmony play.
fn Band.sounding_chord(self) -> SlashChord? { @slash_chord?.moved_by(@transpose) }

// Plays the frames from `now` up to but not including `until`, and leaves the result in `notes`.
// The inputs have to be in order, and inside those frames. A call that fails changes nothing.
pub fn Band.play(edit self, inputs: [TimedInput], until: Frame) fails PlayError {
  spec keeper = (old self).timekeeper()
  spec lowest_key = (old self).lowest_melody_key(inputs)
  spec spare_voices = old @voices.count - (old @voices).melody_voices()
  spec has_room = melody_presses(inputs, lowest_key) <= spare_voices

  claim never panics
  claim terminates
  claim fails == not (old self).accepts(inputs, until)
  claim if fails {
    identical(self, old self)
  } else {
    @history() == (old self).history() + @notes()
  }

  // No note is stopped twice or replaced without a stop, and all_off stops each one that's left.
  claim notes.is_paired(@history())
  claim if succeeds and inputs.last() is some(last) and last.input is :all_off {
    every voice in 0..notes.max_voices { notes.sounding(@history(), voice) is none }
  }

  // The chord and its bass note are the last that the left hand played. If no reading of its keys
  // is a chord, the previous ones stay.
  claim if succeeds {
    @slash_chord == (chord_played(old @hand, @split, inputs, until) else old @slash_chord)
  }

  claim if succeeds {
    identical(@hand, hand_after(old @hand, @split, inputs).rested_until(until))
  }

  // The clock and the place in the song are where they'd be if there had never been a fill.
  claim if succeeds {
    identical(@timekeeper(), keeper.after(without_fills(inputs)).run_until(until))
  }

  // Fills, keys, fingerings and transposes leave the barlines exactly a bar apart, and no tick
  // that's due is left unplayed.
  claim if (old self).is_steady(inputs) { @keeps_barlines(old self) }
  claim if succeeds and @form.is_running() { @clock.next_tick >= until }

  // What's left sounding, apart from the melody, belongs to a band that's playing the current
  // chord, moved by the transpose.
  claim every voice in 0..notes.max_voices {
    if notes.sounding(@history(), voice) is some(note) and note.part is not :melody {
      @transport() is :playing(_)
        and (note.part is :drums
          or (@chord is some(chord) and is_in_chord(note.key - @transpose, chord)))
    }
  }

  // The transpose is the last that was set, whatever else has happened.
  claim if succeeds {
    @transpose == transpose_after(old @transpose, inputs, inputs.size)
  }

  // Only the player's keys and all_off start or stop a melody note.
  claim if succeeds and inputs.all(timed => not touches_keys(timed.input)) {
    @voices.melody_events().is_empty()
  }

  // Each melody event is on the frame of such an input, and each of the right hand's keys sounds,
  // moved by the transpose that's then in force, unless that takes it outside 0 to 127.
  claim if succeeds { @melody_comes_from(old self, inputs, lowest_key) }
  claim if succeeds { @has_sounded_presses(old self, inputs, inputs.size) }
  claim if succeeds { @knows_its_keys(old self, inputs, inputs.size) }

  // Whatever the left hand and the band do, a melody note sounds on until its own key is touched
  // or another asks for its pitch, unless the melody itself asks for more voices than there are.
  claim if succeeds and has_room { @sustains(old self, inputs, lowest_key) }

  // A key that was last let go is silent. With the same room, one that was last pressed sounds on.
  claim if succeeds { @has_stopped_releases(inputs) }
  claim if succeeds and has_room { @holds_presses(old self, inputs, inputs.size, lowest_key) }

  claim if succeeds { @now == until }
  claim @voices.count == old @voices.count and @split == old @split
  claim every event in @notes() { event.voice < @voices.count }

  @check(inputs, until)

  @voices.clear_events()
  for index, timed in inputs {
    invariant if index > 0 and inputs[index - 1].input is :all_off { @is_idle() and @is_silent() }
    invariant identical(@hand, hand_after(old @hand, @split, inputs[..index]))
    invariant @slash_chord
      == if index == 0 {
        old @slash_chord
      } else {
        chord_played(old @hand, @split, inputs[..index - 1], inputs[index - 1].at)
          else old @slash_chord
      }

    invariant identical(
      @timekeeper().run_until(inputs.get(index)?.at else until),
      keeper.after(without_fills(inputs[..index])).run_until(inputs.get(index)?.at else until),
    )
    invariant if (old self).is_steady(inputs) { @keeps_barlines(old self) }
    invariant lowest_key == 0 or (lowest_key == @split and @form.plays_on())
    invariant @transpose == transpose_after(old @transpose, inputs, index)
    invariant @melody_comes_from(old self, inputs, lowest_key)
    invariant @has_sounded_presses(old self, inputs, index)
    invariant @knows_its_keys(old self, inputs, index)
    invariant @voices.melody_voices()
      <= (old @voices).melody_voices() + melody_presses(inputs[..index], lowest_key)
    invariant if has_room { @sustains(old self, inputs, lowest_key) }
    invariant if has_room { @holds_presses(old self, inputs, index, lowest_key) }
    invariant @has_stopped_releases(inputs[..index])

    // The band stops at a fill's frame to take it in, where the timekeeper runs straight past.
    proof pausing_changes_nothing(
      keeper.after(without_fills(inputs[..index])),
      timed.at,
      inputs.get(index + 1)?.at else until,
    )
    @run_until(timed.at)
    @handle(timed.at, timed.input)
  }

  @run_until(until)
  @now = until
}

// Returns the notes that the latest `play` to succeed started and stopped, in order.
pub fn Band.notes(self) -> [NoteEvent] { @voices.events }

// Every event that the band has ever returned.
spec fn Band.history(self) -> [NoteEvent] { @voices.earlier_events + @voices.events }

spec fn Band.is_idle(self) -> Bool { not @form.is_running() and @hand.settles_at() is none }

spec fn Band.is_ending(self) -> Bool { @form.is_running() and not @form.plays_on() }

spec fn Band.is_silent(self) -> Bool {
  every slot in @voices.playing { slot is none }
}

spec fn Band.accepts(self, inputs: [TimedInput], until: Int) -> Bool {
  @now <= until and every i, timed in inputs {
    @now <= timed.at < until
      and (i == 0 or inputs[i - 1].at <= timed.at)
      and not (timed.input is :select_style(chosen) and chosen >= @form.styles.size)
  }
}

fn Band.check(self, inputs: [TimedInput], until: Frame) fails PlayError {
  claim succeeds == @accepts(inputs, until)
  claim fails
    or inputs.all(
      timed => not (timed.input is :select_style(chosen) and chosen >= @form.styles.size)
    )

  if until < @now { fail :until_is_past }

  var earliest = @now
  for index, timed in inputs {
    if not (earliest <= timed.at < until) { fail :mistimed_input(index) }
    earliest = timed.at
    if timed.input is :select_style(chosen) and chosen >= @form.styles.size {
      fail :no_such_style(index)
    }
  }
}

fn Band.handle(edit self, at: Frame, input: Input) {
  require not (input is :select_style(chosen) and chosen >= @form.styles.size)

  spec lowest_key = if old @form.transport is :stopped { 0 } else { old @split }

  claim @slash_chord == old @slash_chord
  claim if (old self).is_steady([TimedInput { at, input }]) { @keeps_barlines(old self) }
  claim identical(@timekeeper(), (old self).timekeeper().given(TimedInput { at, input }))
  claim if input is :fill { identical(@timekeeper(), (old self).timekeeper()) }
  claim identical(@hand, moved(old @hand, @split, TimedInput { at, input }))
  claim if input is :fill { identical(self, Band { ..old self, form: @form }) }
  claim if input is :fill { @form.is_same_but_for_fills(old @form) }

  // A change of fingering changes nothing else: no note, chord or beat, and no wait for the keys.
  claim if input is :set_fingering(fingering) {
    @fingering() == fingering
      and identical(self, Band { ..old self, hand: @hand })
      and @hand.settles_at() == (old @hand).settles_at()
  } else {
    @fingering() == (old self).fingering()
  }

  // A change of transpose changes nothing else but the notes, and by whole octaves not even those.
  claim if input is :set_transpose(transpose) {
    identical(self, Band { ..old self, transpose, voices: @voices })
      and if (transpose - old @transpose) % 12 == 0 { identical(@voices, old @voices) }
  } else {
    @transpose == old @transpose
  }

  // A start touches no note and no beat of a song that's under way. It's kept if that song is
  // ending.
  claim if input is :start(_) | :start_on_chord(_) and (old @form).is_running() {
    identical(self, Band { ..old self, form: @form }) and @form.is_same_song(old @form)
  }

  claim @form.after_ending == match input {
    :start(section) if (old self).is_ending() => :starting(section)
    :start_on_chord(section) if (old self).is_ending() => :waiting_for_chord(section)
    :ending | :stop | :all_off => :stopped
    else => old @form.after_ending
  }

  claim if input is :all_off { @is_idle() and @is_silent() }
  claim if not touches_keys(input) { @voices.keeps_melody(old @voices) }
  claim if (old @form).plays_on() and not ends_the_song(input) { @form.plays_on() }
  claim @voices.adds_to_melody(
    old @voices,
    event => causes(
      TimedInput { at, input },
      event,
      @transpose,
      lowest_key,
      key => (old self).sounds(key, event.note.key),
    ),
  )
  claim if input is :press(key, velocity) and key >= lowest_key and 0 <= key + @transpose <= 127 {
    @has_started(at, key + @transpose, velocity) and @sounds(key, key + @transpose)
  }

  claim @voices.melody_voices()
    <= (old @voices).melody_voices() + Int(is_melody_press(input, lowest_key))
  claim if (old @voices).melody_voices() < @voices.count or not is_melody_press(input, lowest_key) {
    every voice, slot in old @voices.playing {
      if slot is some(note)
          and note.part is :melody
          and not touches_key(input, old @pressed_for[note.key])
          and not asks_for_pitch(input, @transpose, note.key, lowest_key) {
        @voices.keeps(old @voices, voice) and @pressed_for[note.key] == old @pressed_for[note.key]
      }
    }
  }

  // A melody note is either the one that's just been pressed, or an old one whose key isn't let go.
  claim every voice, slot in @voices.playing {
    if slot is some(note) and note.part is :melody {
      key = @pressed_for[note.key]
      if input is :press(pressed, _) and pressed == key and key >= lowest_key {
        note.key == key + @transpose
      } else {
        slot == old @voices.playing[voice]
          and key == old @pressed_for[note.key]
          and input != :release(key)
      }
    }
  }

  match input {
    :press(key, velocity) => @press(at, key, velocity)
    :release(key) => {
      @hand.release(at, key)
      @stop_key(at, key)
    }
    :start(section) if @form.is_running() => @form.keep_start(:starting(section))
    :start(section) => @start(at, section)
    :start_on_chord(section) if @form.is_running() => @form.keep_start(:waiting_for_chord(section))
    :start_on_chord(section) => @form.wait_for_chord(section)
    :fill => @form.ask_for_fill()
    :ending => @form.ask_for_ending()
    :stop => @end_song(at, :stopped)
    :all_off => {
      @end_song(at, :stopped)
      @hand.forget()
      @voices.stop_where(at, _ => true)
    }
    :tap => if @taps.tap(at) is some(tempo) { @set_tempo(tempo) }
    :set_tempo(tempo) => @set_tempo(tempo)
    :select_style(index) => {
      @form.select_style(index)
      if @form.transport is not :playing(_) { @clock.set_tempo(@form.styles[index].tempo()) }
    }
    :set_fingering(fingering) => @hand.set_fingering(fingering)
    :set_transpose(transpose) => @set_transpose(at, transpose)
  }
}

// This and `stop_key` repeat some of `handle`'s claims on the melody, on purpose. They're steps in
// its proof, which is otherwise too long for the prover to find.
fn Band.press(edit self, at: Frame, key: Key, velocity: Velocity) {
  spec is_heard = key >= old @split or old @form.transport is :stopped

  claim if not is_heard { identical(self, Band { ..old self, hand: @hand }) }
  claim @voices.melody_voices() <= (old @voices).melody_voices() + 1
  claim if (old @voices).melody_voices() < @voices.count {
    every voice, slot in old @voices.playing {
      if slot is some(note)
          and note.part is :melody
          and old @pressed_for[note.key] != key
          and note.key != key + @transpose {
        @voices.keeps(old @voices, voice) and @pressed_for[note.key] == old @pressed_for[note.key]
      }
    }
  }

  claim @voices.adds_to_melody(
    old @voices,
    event => event.at == at
      and (event.action is :stop
        or (event.note.key == key + @transpose and event.note.velocity == velocity)),
  )

  // The new note is this key's, and every other note is an old one with its old key.
  claim every voice, slot in @voices.playing {
    if slot is some(note) and note.key != key + @transpose {
      slot == old @voices.playing[voice] and @pressed_for[note.key] == old @pressed_for[note.key]
    }
  }

  claim every slot in @voices.playing {
    if is_heard and slot is some(note) and note.part is :melody {
      (@pressed_for[note.key] == key) == (note.key == key + @transpose)
    }
  }

  // A note that would fall outside 0 to 127 takes no voice. Only that key's own last note may end.
  claim if not (0 <= key + @transpose <= 127) {
    every voice, slot in old @voices.playing {
      @voices.keeps(old @voices, voice)
        or (@voices.playing[voice] is none
          and slot is some(note)
          and note.part is :melody
          and old @pressed_for[note.key] == key)
    }
  }

  if key < @split { @hand.press(at, key) }

  // With the band stopped, the left hand is heard too, as on a piano.
  if key < @split and @form.transport is not :stopped { return }

  @stop_key(at, key)
  pitch = Key.of(key + @transpose) else return
  @voices.start(at, Note { part: :melody, key: pitch, velocity })
  @pressed_for[pitch] = key
}

// Stops the melody note that a key started, if it's still sounding and still that key's.
fn Band.stop_key(edit self, at: Frame, key: Key) {
  claim @voices.adds_to_melody(
    old @voices,
    event => event.at == at and event.action is :stop and (old self).sounds(key, event.note.key),
  )
  claim @voices.melody_voices() <= (old @voices).melody_voices()
  claim every voice, slot in old @voices.playing {
    if slot is some(note) and note.part is :melody and @pressed_for[note.key] == key {
      @voices.playing[voice] is none
    } else {
      @voices.keeps(old @voices, voice)
    }
  }

  @voices.stop_where(at, note => note.part is :melody and @pressed_for[note.key] == key)
}

fn Band.set_transpose(edit self, at: Frame, transpose: Transpose) {
  claim if @sounding_chord() is some(chord) {
    holds_shared_notes(@bass, @harmony, old @voices, @voices, chord)
  }

  claim if (transpose - old @transpose) % 12 == 0 { identical(@voices, old @voices) }
  claim @voices.keeps_melody(old @voices)

  before = @sounding_chord()
  @transpose = transpose
  slash = @slash_chord else return
  change_chord(@bass, @harmony, edit @voices, at, before, slash.moved_by(transpose))
}

fn Band.set_tempo(edit self, tempo: Tempo) {
  @clock.set_tempo(tempo)
  @form.keep_players_tempo()
}

fn Band.start(edit self, at: Frame, section: Section) {
  proved require not @form.is_running()

  claim identical(@timekeeper(), (old self).timekeeper().started(at, section))

  @form.start(section)
  @clock.restart(at)
}

// Ends the song, for a stop or an ending that has run out. If `next` begins another, its first tick
// is on this frame.
fn Band.end_song(edit self, at: Frame, next: Standby) {
  claim @voices.keeps_melody(old @voices)
  claim every voice, slot in @voices.playing { slot is none or slot == old @voices.playing[voice] }

  // The tempo comes first, since no style is left waiting once the form has ended the song.
  if @form.waiting_tempo() is some(tempo) { @clock.set_tempo(tempo) }
  @form.end_song(next)
  if @form.is_running() { @clock.restart(at) }

  @drummer = Drummer.new()
  @bass = Player.new(:bass)
  @harmony = Player.new(:harmony)
  @voices.stop_where(at, note => note.part != :melody)
}

// Moves the strokes that are under way. It takes the parts and not the Band, whose claims don't
// hold again until it returns.
fn change_chord(
  bass: Player,
  harmony: Player,
  edit voices: Voices,
  at: Frame,
  before: SlashChord?,
  after: SlashChord,
) {
  proved require bass.role is :bass and harmony.role is :harmony
  proved require is_playing_in(voices, before?.chord)

  claim is_playing_in(voices, after.chord)
  claim holds_shared_notes(bass, harmony, old voices, voices, after)
  claim voices.follows(old voices) and voices.keeps_melody(old voices)
  claim if before == after { identical(voices, old voices) }

  // The only new notes are those of a stroke that has some time left.
  claim every voice, slot in voices.playing {
    if slot is some(note) and slot != old voices.playing[voice] {
      (note.part is :bass and bass.ticks_left > 1)
        or (note.part is :harmony and harmony.ticks_left > 1)
    }
  }

  if before == after { return }
  moves_harmony = before?.chord != after.chord

  // Old notes end before new ones start, so that the bass takes no voice that it doesn't need.
  bass.let_go(edit voices, at, after)
  if moves_harmony { harmony.let_go(edit voices, at, after) }
  prove holds_shared_notes(bass, harmony, old voices, voices, after)
  bass.bend(edit voices, at, after)
  prove holds_shared_notes(bass, harmony, old voices, voices, after)
  if moves_harmony { harmony.bend(edit voices, at, after) }
}

// Does everything that falls due before a frame. A chord that settles on a tick is read first.
fn Band.run_until(edit self, until: Frame) {
  claim if (old self).is_idle() { identical(self, old self) }
  claim if @form.is_running() { @clock.next_tick >= until }
  claim if (old @form).plays_on() { @form.plays_on() }
  claim if (old @form).is_steady() { @keeps_barlines(old self) }
  claim @slash_chord == ((old @hand).chord_read_before(until) else old @slash_chord)
  claim identical(@hand, (old @hand).rested_until(until))
  claim identical(@timekeeper(), (old self).timekeeper().run_until(until))
  claim @voices.keeps_melody(old @voices)

  loop {
    decreases (@hand.readings_left(), @form.restarts_left(), max(0, until - @clock.next_tick))
    invariant identical(@hand.rested_until(until), (old @hand).rested_until(until))
    invariant identical(@timekeeper().run_until(until), (old self).timekeeper().run_until(until))
    invariant (@hand.chord_read_before(until) else @slash_chord)
      == ((old @hand).chord_read_before(until) else old @slash_chord)

    tick_at: Size = if @form.is_running() { @clock.next_tick } else { until }
    if @hand.settles_at() is some(at) and at <= tick_at and at < until {
      @read_chord(at)
    } else if tick_at < until {
      @tick(tick_at)
    } else {
      return
    }
  }
}

fn Band.read_chord(edit self, at: Frame) {
  // Keys that aren't a chord change nothing but the wait for them, and a chord is always taken up.
  claim if (old @hand).chord() is some(held) {
    @slash_chord == held
  } else {
    identical(self, Band { ..old self, hand: @hand })
  }

  // A new chord doesn't disturb the notes that it shares with the last.
  claim if @sounding_chord() is some(chord) {
    holds_shared_notes(@bass, @harmony, old @voices, @voices, chord)
  }

  claim identical(@hand, (old @hand).settled(at))
  claim if (old @form).plays_on() { @form.plays_on() }
  claim if (old @form).is_steady() { @keeps_barlines(old self) }
  claim identical(@timekeeper(), (old self).timekeeper().listened(at))
  claim if (old @hand).settles_at() is not none {
    @hand.readings_left() < (old @hand).readings_left()
  }

  claim @voices.keeps_melody(old @voices)

  before = @sounding_chord()
  slash = @hand.settle(at) else return
  (@chord, @slash_chord) = (slash.chord, slash)
  change_chord(@bass, @harmony, edit @voices, at, before, slash.moved_by(@transpose))

  if @form.transport is :waiting_for_chord(section) { @start(at, section) }
}

fn Band.tick(edit self, at: Frame) {
  require at == @clock.next_tick
  proved require @form.is_running()

  // Each note is a tick nearer its end, and those of a new step get the lengths in the style.
  claim @has_counted(old self, 1)
  claim if @form.step() is some(step) { @has_begun(step) }

  // No note ends early, unless a new step replaces it or takes its voice, or the song ends.
  claim if @form.transport is :playing(_) and @form.step() is none {
    every voice, slot in old @voices.playing {
      if slot is some(note) and (old self).ticks_left(note) > 1 {
        @voices.keeps(old @voices, voice)
      }
    }
  }

  // An ending is played to its last tick. Only then does a kept start act, and that uses it up.
  claim if (old @form).has_played_ending() {
    @form.transport == old @form.after_ending and @form.after_ending is :stopped
  } else {
    @form.transport is :playing(_)
      and @form.after_ending == old @form.after_ending
      and @tempo() == (old self).tempo()
      and if old @form.transport is :playing(last) and last.section is :ending {
        @form.continues_ending(old @form)
      }
  }

  claim if @form.transport is :starting(_) { @clock.next_tick == at } else { @clock.next_tick > at }
  claim if (old @form).plays_on() { @form.plays_on() }
  claim if (old @form).is_steady() { @keeps_barlines(old self) }
  claim identical(@timekeeper(), (old self).timekeeper().ticked())
  claim @hand.readings_left() == (old @hand).readings_left()
  claim @voices.keeps_melody(old @voices)

  @clock.advance()
  if @form.has_run_out() { return @end_song(at, @form.after_ending) }

  @form.advance()
  @drummer.count_tick(edit @voices, at)
  @bass.count_tick(edit @voices, at)
  @harmony.count_tick(edit @voices, at)
  if @form.step() is some(step) { @play_step(at, step) }
}

// Old notes end before new ones start, and the parts start in order of rank, so that no note takes
// a voice only to lose it on the same tick.
fn Band.play_step(edit self, at: Frame, step: Step) {
  proved require @form.transport is :playing(_)

  claim @has_begun(step)
  claim @voices.keeps_melody(old @voices)

  sounding = @sounding_chord()
  ticks = @form.ticks_per_step()
  is_on_beat = @form.is_on_beat()
  if step.bass is some(stroke) { @bass.begin(edit @voices, at, stroke, ticks, is_on_beat) }
  if step.harmony is some(stroke) { @harmony.begin(edit @voices, at, stroke, ticks, is_on_beat) }

  if step.bass is not none and sounding is some(chord) { @bass.sound(edit @voices, at, chord) }
  @drummer.strike(edit @voices, at, step)
  if step.harmony is not none and sounding is some(chord) {
    @harmony.sound(edit @voices, at, chord)
  }
}
