import ./style { Style }

const sample = """
  tempo 90  # Slowly.
  beats 2
  steps 2

  intro
  rim     x. x.
  main
  kick    X. .. | x. ..
  hat     x. x. | .. ..
  bass    1- -v | -. 8.
  harmony .x .. | 16 ..
  fill
  snare   xx xX
  ending
  crash   X. ..
  """

test "each row lands on the grid" {
  decoded = Style.decode(compile(sample))
  expect decoded.header == Header {
    tempo: 90,
    beats_per_bar: 2,
    steps_per_beat: 2,
    intro_bars: 1,
    main_bars: 2,
    ending_bars: 1,
  }

  expect decoded.main.map(step => step.drums) == [0b1001, 0, 0b1000, 0, 1, 0, 0, 0]
  expect decoded.main.map(step => step.accents) == [1, 0, 0, 0, 0, 0, 0, 0]
  expect decoded.main.map(step => step.bass?.tones else 0) == [0b10, 0, 0, 1, 0, 0, 0b10_0000, 0]
  expect decoded.main.map(step => Int(step.bass?.length else 0)) == [3, 0, 0, 2, 0, 0, 1, 0]
  expect decoded.main.map(step => step.harmony?.tones else 0) == [0, 15, 0, 0, 1, 32, 0, 0]
  expect decoded.fill[3].accents == Drum.snare.bit() and decoded.ending[0].drums == Drum.crash.bit()
}

fn problem_with(right: Str, wrong: Str) -> Text {
  _ = compile(sample.replace(right, wrong)) catch e { return "{e}" }
  "accepted"
}

test "a mistake in the settings is reported with its line" {
  expect problem_with("90", "29") == "line 1: a tempo is from 30 to 300"
  expect problem_with("90", "slow") == "line 1: tempo needs a number"
  expect problem_with("beats 2", "") == "line 3: expected beats"
  expect problem_with("beats 2", "beats 0") == "line 2: beats is from 1 to 255"
  expect problem_with("steps 2", "steps 5") == "line 3: steps has to divide 24"
}

test "a mistake in a section is reported with its line" {
  expect problem_with("intro", "intro 2") == "line 5: a section's name stands alone"
  expect problem_with("rim     x. x.", "") == "line 5: a section has 1 to 255 bars"
  expect problem_with("rim     x. x.", "rim x") == "line 5: a bar has 4 steps"
  expect problem_with("xx xX", "xxxx xxxx") == "line 12: a fill is one bar"
  expect problem_with("\nending\ncrash   X. ..", "") == "line 14: expected ending"
  expect problem_with("crash ", "crash X...\nmain") == "line 16: nothing can follow the ending"
}

test "a mistake in a row is reported with its line" {
  expect problem_with("rim", "gong") == "line 6: there's no instrument called gong"
  expect problem_with("hat", "kick") == "line 9: kick has a row already"
  expect problem_with("8.", "8") == "line 10: this row's length differs from the first's"
  expect problem_with("8.", "2.") == "line 10: step 7 isn't a note or a rest"
  expect problem_with("1- -v", ".- -v") == "line 10: step 2 isn't a note or a rest"
  expect problem_with("xx xX", "xx x-") == "line 13: step 4 has to be x, X or a dot"
  expect problem_with("snare", "bass") == "line 13: a fill has only drums, and bass isn't one"
  expect problem_with("rim     x. x.", "bass 1" + "-".repeat(255))
    == "line 6: a note lasts at most 255 steps"
}

test "whatever compiles can be decoded" (place: u8, symbol: u8) {
  var bytes = copy sample.bytes
  bytes[Int(place) % bytes.size] = symbol
  compiled = compile(bytes.utf8_lossy()) catch _ { return }
  _ = Style.decode(compiled)
}
