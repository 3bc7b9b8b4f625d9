fn at(frame: Frame, input: Input) -> TimedInput { TimedInput { at: frame, input } }

fn Band.hear(edit self, inputs: [TimedInput], until: Frame) -> List<NoteEvent> {
  @play(inputs, until)
  copy @notes()
}

// Lists one part's events, as in "0+72 500-72" for a note that lasts half a second.
fn score(events: [NoteEvent], part: Part) -> Text {
  events
    .filter(event => event.note.part == part)
    .map(event => "{event.at}{if event.action == :start { "+" } else { "-" }}{event.note.key}")
    .join(" ")
}

test "the melody sounds from each press to its release" {
  var band = Band.new()
  inputs = [at(0, :press(72, 90)), at(5, :press(76, 90)), at(9, :release(72)), at(9, :release(99))]
  expect score(band.hear(inputs, 10), :melody) == "0+72 5+76 9-72"
  expect score(band.hear([at(15, :all_off), at(16, :release(76))], 20), :melody) == "15-76"
}

test "mistimed inputs are refused, and none of that call's inputs is played" {
  var band = Band.new()
  band.play([], 100)
  expect band.play([], 99) fails :until_is_past
  expect band.play([at(99, :all_off)], 200) fails :mistimed_input(0)
  expect band.play([at(150, :press(72, 90)), at(149, :all_off)], 200) fails :mistimed_input(1)
  expect band.play([at(150, :press(72, 90)), at(200, :all_off)], 200) fails :mistimed_input(1)
  expect band.hear([at(100, :all_off)], 200).is_empty()
}
