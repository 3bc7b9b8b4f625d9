import ./notation

// Each section has a drum of its own, and one step to a beat, so a letter for each beat shows it.
fn new_form() -> Form {
  march = "tempo 60\nbeats 4\nsteps 1\nintro\nrim xxxx xxxx\nmain\nkick xxxx xx..\n"
    + "fill\nsnare xx.x\nending\nhat xxxx xxx."
  waltz = "tempo 90\nbeats 3\nsteps 1\nintro\nrim x..\nmain\nlow_tom xxx x..\n"
    + "fill\nsnare xxx\nending\nopen_hat xxx"
  Form.new([march, waltz].map(text => Style.decode(notation.compile(text))))
}

// Shows the initial of each beat's drum, as a capital if there's a crash, and a bar for a barline.
fn Form.beats(edit self, count: Size) -> Text {
  var shown = ""
  for _ in 0..count * ticks_per_beat {
    if @has_run_out() { @end_song(@after_ending) } else { @advance() }
    if @transport is :playing(position) and position.tick == 0 { shown.add("|") }
    step = @step() else continue
    drum = Drum.all.first_where(drum => step.drums & drum.bit() != 0)
    initial = drum?.name.first_bytes(1) else "."
    shown.add(if step.drums & Drum.crash.bit() != 0 { initial.upper_ascii() } else { initial })
  }

  shown
}

fn started(section: Section) -> Form {
  var form = new_form()
  form.start(section)
  form
}

test "the intro leads to the main pattern, which repeats until the ending" {
  var form = started(:intro)
  expect form.beats(17) == "|rrrr|rrrr|Kkkk|kk..|k"
  form.ask_for_ending()
  expect form.beats(20) == "kkk|hhhh|hhh."
  expect form.transport == :stopped
}

test "a fill joins on the next beat, at that beat of its own bar" {
  var form = started(:main)
  expect form.beats(2) == "|kk"
  form.ask_for_fill()
  expect form.beats(10) == ".s|Kk..|kkkk"
}

test "a fill that's asked for in the last beat takes the whole next bar" {
  var form = started(:main)
  expect form.beats(4) == "|kkkk"
  form.ask_for_fill()
  expect form.beats(8) == "|ss.s|Kkkk"
}

test "only the main pattern has fills" {
  var form = new_form()
  form.ask_for_fill()
  form.start(:main)
  expect form.beats(4) == "|kkkk"
  form.ask_for_fill()
  form.ask_for_ending()
  expect form.beats(4) == "|hhhh"
}

test "a new style waits for the barline, and starts from its first bar" {
  var form = started(:main)
  expect form.beats(1) == "|k"
  form.select_style(1)
  expect form.beats(9) == "kkk|lll|l.."
}

test "an intro and an ending finish in their own style" {
  var form = started(:intro)
  expect form.beats(1) == "|r"
  form.select_style(1)
  expect form.beats(10) == "rrr|rrrr|Lll"
  form.select_style(0)
  form.ask_for_ending()
  expect form.beats(1) == "|h"
  form.select_style(1)
  expect form.beats(9) == "hhh|hhh."
  expect form.style == 1
}
