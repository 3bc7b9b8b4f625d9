fn Voices.play(edit self, at: Frame, part: Part, key: Key) {
  @start(at, Note { part, key, velocity: 100 })
}

fn Voices.keys(self) -> List<Int> {
  @playing.filter_map(note => note.map(it => Int(it.key))).sorted()
}

test "the melody takes the harmony's voice, then the drums', the bass's, and its own oldest" {
  var voices = Voices.new(3)
  voices.play(0, :bass, 1)
  voices.play(1, :drums, 2)
  voices.play(2, :harmony, 3)
  voices.play(3, :melody, 60)
  expect voices.keys() == [1, 2, 60]
  voices.play(4, :melody, 61)
  expect voices.keys() == [1, 60, 61]
  voices.play(5, :melody, 62)
  expect voices.keys() == [60, 61, 62]
  voices.play(6, :melody, 63)
  expect voices.keys() == [61, 62, 63]
}

test "the band goes without when the melody has every voice" {
  var voices = Voices.new(1)
  voices.play(0, :melody, 60)
  voices.play(1, each(Part.bass, Part.drums, Part.harmony), 60)
  expect voices.events.size == 1
}

test "a note that lost its voice isn't stopped again" {
  var voices = Voices.new(1)
  voices.play(0, :bass, 40)
  voices.play(1, :melody, 40)
  voices.stop(2, :bass, 40)
  expect voices.events.map(event => (event.action, event.note.part))
    == [(:start, :bass), (:stop, :bass), (:start, :melody)]
}

test "a key that's struck again is stopped first, and moves to a rested voice" {
  var voices = Voices.new(2)
  voices.play(1, :melody, 60)
  voices.play(2, :melody, 60)
  expect voices.events.map(event => (event.action, event.voice))
    == [(:start, 0), (:stop, 0), (:start, 1)]
}

test "a chord that's short of voices keeps the notes that it has just started" {
  var voices = Voices.new(2)
  for key in [52, 55, 60] { voices.play(5, :harmony, key) }
  expect voices.keys() == [52, 55] and voices.events.size == 2
}

test "of two notes that started together, the lower loses its voice" {
  var voices = Voices.new(2)
  for key in each([60, 64], [64, 60]) { voices.play(5, :melody, key) }
  voices.play(6, :melody, 67)
  expect voices.keys() == [64, 67]
}

test "a note takes the oldest voice of the lowest part that doesn't outrank it" {
  lowest_first = [Part.harmony, Part.drums, Part.bass, Part.melody]
  (older, newer, taker) = (each(0..4), each(0..4), each(0..4))
  (older_key, newer_key) = each((1, 2), (2, 1))
  var voices = Voices.new(2)
  voices.play(1, lowest_first[older], older_key)
  voices.play(2, lowest_first[newer], newer_key)
  voices.play(3, lowest_first[taker], 3)
  survivor = if older <= newer { newer_key } else { older_key }

  // The bass and the harmony don't take their own voices.
  is_refused = taker < min(older, newer) or (taker == min(older, newer) and taker is 0 | 2)
  expect voices.keys() == if is_refused { [1, 2] } else { [survivor, 3] }
}
