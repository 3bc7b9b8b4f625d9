// Turns timed notes into 16-bit mono audio.

must only panic explicitly

import ./noise { Hiss }
import ./notes { Frame, NoteEvent, Rate, max_voices }
import ./oscillator { Oscillator }

// How many frames are mixed at a time, on the stack.
const mix_size = 256

// This leaves room for the whole band and a chord in the right hand before the limiter is heard.
const volume = 0.65

pub type Synth {
  rate: Rate,
  hiss: Hiss,
  // The first frame that hasn't been rendered.
  pub readonly now: Frame = 0,
  oscillators: [Oscillator; max_voices] = [Oscillator.silent(); max_voices],
}

// The index is a position in the list that `render` was given.
pub data MistimedNote { index: Size }

MistimedNote is Shown {
  fn text(self) -> Text {
    "note {@index} is out of order, or outside the time being rendered"
  }
}

pub fn Synth.new(rate: Rate = 44_100) -> Synth { Synth { rate, hiss: Hiss.new(rate) } }

// Fills `samples` with the frames from `now` on. The notes have to be in order, and inside those
// frames. A call that fails changes nothing.
pub fn Synth.render(edit self, notes: [NoteEvent], edit samples: [i16]) fails MistimedNote {
  claim never allocates
  claim never panics except [run_out_of_frames]
  claim terminates
  claim succeeds == (old self).accepts(notes, samples.size)
  claim if fails { identical(self, old self) and samples == old samples }

  @check(notes, samples.size)

  var done: Size = 0
  for index, event in notes {
    // This lets a quick check, such as `stet add` makes, prove the slice below.
    invariant done == if index == 0 { 0 } else { notes[index - 1].at - @now }

    offset = event.at - @now
    @mix(edit samples[done..offset])
    done = offset
    match event.action {
      :start => @oscillators[event.voice].start(event.note, @rate)
      :stop => @oscillators[event.voice].stop(@rate)
    }
  }

  @mix(edit samples[done..])
  @now = Frame.of(@now + samples.size) else run_out_of_frames()
}

fn run_out_of_frames() -> never { panic("the synth has run for over a thousand years") }

spec fn Synth.accepts(self, notes: [NoteEvent], frames: Int) -> Bool {
  every i, event in notes {
    @now <= event.at < @now + frames and (i == 0 or notes[i - 1].at <= event.at)
  }
}

fn Synth.check(self, notes: [NoteEvent], frames: Size) fails MistimedNote {
  claim succeeds == @accepts(notes, frames)

  // These repeat it in a form that's short enough for `render`'s guards to use.
  claim fails or every i in 0..notes.size { @now <= notes[i].at < @now + frames }
  claim fails or every i in 1..notes.size { notes[i - 1].at <= notes[i].at }

  var earliest = @now
  for index, event in notes {
    if event.at < earliest or event.at - @now >= frames { fail MistimedNote { index } }
    earliest = event.at
  }
}

fn Synth.mix(edit self, edit samples: [i16]) {
  for start in 0..samples.size by mix_size {
    count = min(mix_size, samples.size - start)
    var mix = [F32(0.0); mix_size]
    for edit oscillator in @oscillators { oscillator.add_to(edit mix[..count], @hiss) }
    limit(mix[..count], edit samples[start..start + count])
  }
}

// Rounds off the peaks of a loud mix with a cubic, which reaches full scale at 1.5.
simd fn limit(mix: [F32], edit samples: [i16]) {
  require mix.size == samples.size

  for i in 0..mix.size {
    level = (mix[i] * volume).clamp(-1.5, 1.5)
    rounded = level - level * level * level * (4.0 / 27.0)
    samples[i] = i16((rounded * 32_767.0).to_int_clamped(-32_767, 32_767))
  }
}
