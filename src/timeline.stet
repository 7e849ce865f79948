// Finds the seconds at which something changes or peaks, without looking at every second.
import ./calendar { Span }

// A state, and a promise that it won't change for at least `steady_seconds`.
pub data Reading<T> { state: T, steady_seconds: F64 }

pub data Stretch<T> { state: T, span: Span }

pub spec fn are_in_order<T>(stretches: [Stretch<T>]) -> Bool {
  every later in 0..stretches.size {
    every earlier in 0..later { stretches[earlier].span.last < stretches[later].span.first }
  }
}

// A stride stops a little short of its promise, in case that was rounded up.
const caution = 0.999

pub fn Reading.sure_seconds(self) -> Int {
  (@steady_seconds * caution).floor().to_int_clamped(0, Int.max_value())
}

// The state never changes sooner than a reading said that it could. That rests on the geometry, so
// the proofs take it as given, and the tests check it.
pub spec fn keeps_promises<T: Equal + Copy>(window: Span, probe: fn(Int) -> Reading<T>) -> Bool {
  every at in window.first..=window.last {
    every later in at..=window.last {
      if later - at <= probe(at).sure_seconds() { probe(later).state == probe(at).state }
    }
  }
}

// Splits the window wherever the state changes. Each stride follows the last reading's
// promise, so strides shrink to one second as a change nears. No fixed step is involved, which is
// why even a state that lasts one second is found.
pub fn stretches<T: Equal + Copy>(window: Span, probe: fn(Int) -> Reading<T>) -> List<Stretch<T>> {
  claim are_in_order(result)
  claim every stretch in result {
    window.first <= stretch.span.first and stretch.span.last <= window.last
  }

  claim every stretch in result {
    probe(stretch.span.first).state == stretch.state
      and probe(stretch.span.last).state == stretch.state
  }

  // Nothing is missed: the stretches fill the window, each has one state throughout, and the state
  // changes from one to the next.
  claim result.size > 0 and result[0].span.first == window.first
  claim result[result.size - 1].span.last == window.last
  claim every index in 1..result.size { result[index - 1].state != result[index].state }
  claim if keeps_promises(window, probe) {
    every index in 1..result.size { result[index - 1].span.last + 1 == result[index].span.first }
  }

  claim if keeps_promises(window, probe) {
    every at in window.first..=window.last {
      any stretch in result { stretch.span.has(at) }
    }
  }

  claim if keeps_promises(window, probe) {
    every stretch in result {
      every at in stretch.span.first..=stretch.span.last { probe(at).state == stretch.state }
    }
  }

  var found = List<Stretch<T>>(), first = window.first, at = window.first, reading = probe(at)
  while at < window.last {
    invariant identical(reading, probe(at))

    // The seconds that were stepped over had the same state as those that were read.
    invariant if keeps_promises(window, probe) {
      every second in first..=at { probe(second).state == reading.state }
    }

    next = at + reading.sure_seconds().clamp(1, window.last - at)
    next_reading = probe(next)
    if next_reading.state != reading.state {
      found.push(Stretch { state: reading.state, span: Span { first, last: at } })
      first = next
    }

    at = next
    reading = next_reading
  }

  found.push(Stretch { state: reading.state, span: Span { first, last: at } })
  found
}

// Returns the time that's `step` of `steps` even steps through the span.
pub fn part_way(span: Span, step: Int, steps: Int) -> Int {
  require 0 <= step <= steps, steps > 0
  claim span.has(result)

  span.first + (span.last - span.first) * step / steps
}

const peak_samples = 16

// Returns the second at which `height` is greatest. It samples the span and then closes in on the
// best sample, so that a curve with two humps doesn't mislead it.
pub fn peak(span: Span, height: fn(Int) -> F64) -> Int {
  claim span.has(result)

  var best = span.first, best_height = height(best), around = span
  loop {
    for step in 0..=peak_samples {
      at = part_way(around, step, peak_samples)
      here = height(at)
      if here > best_height {
        best = at
        best_height = here
      }
    }

    if around.seconds() <= peak_samples { return best }
    gap = around.seconds().ceil_div(peak_samples)
    around = Span { first: max(span.first, best - gap), last: min(span.last, best + gap) }
  }
}
