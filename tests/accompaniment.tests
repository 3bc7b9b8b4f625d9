// Tests how the bass and harmony follow the chord.

import ./helpers {
  at, band_in_c, c_major, duo_in_c, hear, new_band, press_all, release_all, score, starts,
}

const a_minor = [45, 48, 52]

test "the bass and harmony play their patterns in the chord" {
  var band = band_in_c(:march)
  expect score(band.notes(), :harmony) == "100+52 100+55 100+60 100+64"
  expect score(band.notes(), :bass) == "100+36"
  expect score(hear(edit band, [], 1301), :bass) == "700-36 700+31 1300-31 1300+36"
}

test "only the drums play until the first chord, which the others join at once" {
  var band = new_band(:march)
  events = hear(edit band, [at(0, :start(:main))] + press_all(1200, c_major), 1300)
  expect score(events, :bass) == "1240+36"
  expect score(events, :harmony) == "1240+52 1240+55 1240+60 1240+64"
}

test "notes bend to a new chord, and those that it shares are held" {
  var band = band_in_c(:march)
  events = hear(edit band, press_all(300, a_minor), 701)
  expect score(events, :harmony) == "340-55 340+57"
  expect score(events, :bass) == "340-36 340+33 700-33 700+28"
}

test "a note with a tick to go is stopped and not bent" {
  var band = band_in_c(:march)
  expect score(hear(edit band, press_all(650, a_minor), 701), :bass) == "690-36 700+28"
}

test "a shared note is held when the harmony is short of voices" {
  var band = duo_in_c(3, [])
  expect starts(band.notes(), :harmony) == "700+52 700+55"
  expect score(hear(edit band, press_all(800, a_minor), 900), :harmony) == "840-55 840+57"
}

test "a bass that comes back on a new chord takes a voice that the harmony is done with" {
  var band = duo_in_c(2, press_all(200, [72, 76]) + release_all(300, [72, 76]))
  expect starts(band.notes(), :harmony) == "700+52 700+55"
  events = hear(edit band, press_all(800, a_minor), 900)
  expect score(events, :bass) == "840+33" and score(events, :harmony) == "840-55"
}

test "a handful that isn't a chord changes no note" {
  var fumbled = band_in_c(:march), untouched = band_in_c(:march)
  expect hear(edit fumbled, press_all(300, [48, 49, 50]), 5000) == hear(edit untouched, [], 5000)
}

test "a chord makes no band notes once the band has stopped" {
  var band = band_in_c(:march)
  events = hear(edit band, [at(200, :stop)] + press_all(300, a_minor), 5000)
  expect score(events, :bass) == "200-36" and starts(events, :harmony) == ""
}
