// Keeps the band's place in the song, and says which step of which style is due there.
//
// A fill isn't a section. It's laid over the main pattern's drums while the count goes on beneath
// it, so it has no way to move the barline.

must not panic

import ./notes { Tempo, ticks_per_beat }
import ./style { Count, Drum, Header, Step, Style }

pub type Section = intro | main | ending

// Bars are counted from the start of the section's pattern, and ticks from the barline.
pub data Position { section: Section, bar: Size, tick: Size }

pub fn Position.beat(self) -> Size { @tick / ticks_per_beat }

fn Position.is_inside(self, header: Header) -> Bool {
  @bar < bars_in(header, @section) and @tick < ticks_per_beat * header.beats_per_bar
}

// While the band is playing, the position is that of its latest tick.
pub type Transport = stopped | waiting_for_chord(Section) | starting(Section) | playing(Position)

// Where a band can be between two songs.
pub type Standby = Transport where it is not :playing(_)

// The place is always inside the style that's in use, even just after a change of style.
pub type Form {
  pub readonly styles: List<Style>,
  pub readonly style: Size = 0,
  next_style: Size = 0,
  // Whether the player has set or tapped a tempo since the latest choice of style.
  has_players_tempo: Bool = false,
  pub readonly transport: Transport = :stopped,
  is_ending_asked: Bool = false,
  // What the transport becomes when the ending runs out. Only a kept start makes it anything else.
  pub readonly after_ending: Standby = :stopped,
  is_fill_asked: Bool = false,
  is_filling: Bool = false,
  // Whether this bar follows the intro or a fill, and so opens with a cymbal.
  has_crash: Bool = false,
}
  where style < styles.size
    and next_style < styles.size
    and (if transport is :playing(position) {
      position.is_inside(styles[style].header)
    } else {
      true
    })

pub fn Form.new(take styles: List<Style>) -> Form {
  require not styles.is_empty()

  Form { styles }
}

pub spec fn Form.header(self) -> Header { @styles[@style].header }

pub fn Form.is_on_beat(self) -> Bool {
  @transport is :playing(position) and position.tick % ticks_per_beat == 0
}

// Whether the clock's ticks are wanted.
pub fn Form.is_running(self) -> Bool { @transport is :starting(_) | :playing(_) }

// Whether the band will play on until it's told to end or to stop.
pub spec fn Form.plays_on(self) -> Bool {
  not @is_ending_asked and match @transport {
    :starting(section) => section is not :ending
    :playing(position) => position.section is not :ending
    :stopped | :waiting_for_chord(_) => false
  }
}

// Whether the latest tick was the last of the ending's last bar.
pub spec fn Form.has_played_ending(self) -> Bool {
  @transport is :playing(position)
    and position.section is :ending
    and position.bar == @header().ending_bars - 1
    and position.tick == 24 * @header().beats_per_bar - 1
}

// Whether this is the tick after `before`'s, in the same ending.
pub spec fn Form.continues_ending(self, before: Form) -> Bool {
  ticks = 24 * @header().beats_per_bar
  before.transport is :playing(last)
    and @transport is :playing(next)
    and @style == before.style
    and next.section is :ending
    and next.bar * ticks + next.tick == last.bar * ticks + last.tick + 1
}

// Whether two forms differ only in their kept starts.
pub spec fn Form.is_same_song(self, other: Form) -> Bool {
  identical(self, Form { ..other, after_ending: @after_ending })
}

// How many more times the beat can start afresh with no input.
pub spec fn Form.restarts_left(self) -> Int { Int(@after_ending is not :stopped) }

pub spec fn Form.is_steady(self) -> Bool {
  @transport is :playing(_) and @plays_on() and @style == @next_style
}

pub fn Form.start(edit self, section: Section) { @transport = :starting(section) }

pub fn Form.wait_for_chord(edit self, section: Section) { @transport = :waiting_for_chord(section) }

// Keeps a start for when the ending runs out, or ignores it if no ending is on its way.
pub fn Form.keep_start(edit self, start: Standby) {
  is_in_ending = @transport is :starting(:ending) | :playing(Position { section: :ending, .. })
  if @is_ending_asked or is_in_ending { @after_ending = start }
}

// Forgets the song and any kept start, and takes up a style that's waiting.
pub fn Form.end_song(edit self, next: Standby) {
  (@transport, @after_ending) = (next, :stopped)
  @style = @next_style
  (@is_ending_asked, @is_fill_asked, @is_filling, @has_crash) = (false, false, false, false)
}

pub fn Form.ask_for_fill(edit self) { @is_fill_asked = @is_running() }

pub fn Form.ask_for_ending(edit self) {
  if @is_running() {
    (@is_ending_asked, @after_ending) = (true, :stopped)
  } else {
    @end_song(:stopped)
  }
}

pub fn Form.select_style(edit self, index: Size) {
  require index < @styles.size

  (@next_style, @has_players_tempo) = (index, false)
  if @transport is not :playing(_) { @style = index }
}

pub fn Form.keep_players_tempo(edit self) { @has_players_tempo = true }

// Returns the tempo that a style that's waiting to begin would bring, if the band stopped now.
pub fn Form.waiting_tempo(self) -> Tempo? {
  if @next_style == @style or @has_players_tempo { return none }
  @styles[@next_style].tempo()
}

// Whether two forms differ only in their fills.
pub spec fn Form.is_same_but_for_fills(self, other: Form) -> Bool {
  identical(@styles, other.styles)
    and @style == other.style
    and @next_style == other.next_style
    and @has_players_tempo == other.has_players_tempo
    and @transport == other.transport
    and @is_ending_asked == other.is_ending_asked
    and @after_ending == other.after_ending
}

pub spec fn Form.without_fills(self) -> Form {
  Form { ..self, is_fill_asked: false, is_filling: false, has_crash: false }
}

// This is only here for its claim: two forms that differ only in their fills stay that way,
// whatever those fills are doing.
pub fn advance_both(edit one: Form, edit other: Form) {
  claim if (old one).is_same_but_for_fills(old other) { one.is_same_but_for_fills(other) }

  if one.has_run_out() { one.end_song(one.after_ending) } else { one.advance() }
  if other.has_run_out() { other.end_song(other.after_ending) } else { other.advance() }
}

// Whether the ending has no tick left, so that the song has to end where it would have advanced.
pub fn Form.has_run_out(self) -> Bool {
  claim result == @has_played_ending()

  @transport is :playing(position)
    and position.section is :ending
    and position.tick + 1 >= @ticks_per_bar()
    and position.bar + 1 >= bars_in(@styles[@style].header, :ending)
}

// Moves on by one tick.
pub fn Form.advance(edit self) {
  proved require not @has_played_ending()

  claim if old @transport is :playing(last) and last.section is :ending {
    @continues_ending(old self)
  }

  // No bar is cut short or stretched.
  claim if old @transport is :playing(last) and @transport is :playing(next) {
    next.tick == if last.tick + 1 < (old self).ticks_per_bar() { last.tick + 1 } else { 0 }
  }

  match @transport {
    :stopped | :waiting_for_chord(_) => {}
    :starting(section) => @transport = :playing(Position { section, bar: 0, tick: 0 })
    :playing(position) => if position.tick + 1 < @ticks_per_bar() {
      @transport = :playing(Position { ..position, tick: position.tick + 1 })
    } else {
      @cross_barline(position)
    }
  }

  if @is_fill_asked and @is_on_beat() {
    @is_filling = @transport is :playing(now) and now.section is :main
    @is_fill_asked = false
  }
}

fn Form.cross_barline(edit self, last: Position) {
  (section, bar) = @bar_after(last)
  @has_crash = @is_filling or (last.section is :intro and section is :main)
  @is_filling = false

  // An intro or an ending that has begun is finished in its own style.
  changes_style = @next_style != @style and (section is :main or bar == 0)
  if changes_style { @style = @next_style }
  @transport = :playing(Position { section, bar: if changes_style { 0 } else { bar }, tick: 0 })
}

fn Form.bar_after(self, last: Position) -> (Section, Size) {
  if @is_ending_asked and last.section is not :ending { return (:ending, 0) }
  if last.bar + 1 < bars_in(@styles[@style].header, last.section) {
    return (last.section, last.bar + 1)
  }

  (:main, 0)
}

// Returns the step that begins on the latest tick, if one does.
pub fn Form.step(self) -> Step? {
  :playing(position) = @transport else return none
  if position.tick % @ticks_per_step() != 0 { return none }

  style = @styles[@style]
  in_bar = position.tick / @ticks_per_step()
  index = position.bar * style.header.steps_per_bar() + in_bar
  var step = match position.section {
    :intro => style.intro[index]
    :main => style.main[index]
    :ending => style.ending[index]
  }

  if @is_filling {
    step.drums = style.fill[in_bar].drums
    step.accents = style.fill[in_bar].accents
  }

  if @has_crash and position.tick == 0 { step.drums |= Drum.crash.bit() }
  step
}

pub fn Form.ticks_per_step(self) -> Count { ticks_per_beat / @styles[@style].header.steps_per_beat }

pub fn Form.ticks_per_bar(self) -> Size { ticks_per_beat * @styles[@style].header.beats_per_bar }

fn bars_in(header: Header, section: Section) -> Count {
  match section {
    :intro => header.intro_bars
    :main => header.main_bars
    :ending => header.ending_bars
  }
}
