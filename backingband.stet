// A home keyboard's backing band.

pub module

import ./engine/chords
import ./engine/notes

pub type Interval = chords.Interval

pub type PitchClass = notes.PitchClass

pub type Chord = chords.Chord
pub type Quality = chords.Quality
