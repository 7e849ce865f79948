// Finds the seconds at which something changes or peaks, without looking at every second.
import ./calendar { Span }

// A state, and a promise that it won't change for at least `steady_seconds`.
pub data Reading<T> { state: T, steady_seconds: F64 }

pub data Stretch<T> { state: T, span: Span }

pub spec fn are_in_order<T>(stretches: [Stretch<T>]) -> Bool {
  every later in 0..stretches.size {
    every earlier in 0..later { stretches[earlier].span.last < stretches[later].span.first }
  }
}

// A stride stops a little short of its promise, in case that was rounded up.
const caution = 0.999

// Splits the window wherever the state changes. Each stride follows the last reading's
// promise, so strides shrink to one second as a change nears. No fixed step is involved, which is
// why even a state that lasts one second is found.
pub fn stretches<T: Equal + Copy>(window: Span, probe: fn(Int) -> Reading<T>) -> List<Stretch<T>> {
  claim are_in_order(result)
  claim every stretch in result {
    window.first <= stretch.span.first and stretch.span.last <= window.last
  }

  claim every stretch in result {
    probe(stretch.span.first).state == stretch.state
      and probe(stretch.span.last).state == stretch.state
  }

  var found = List<Stretch<T>>(), first = window.first, at = window.first, reading = probe(at)
  while at < window.last {
    next = at + (reading.steady_seconds * caution).floor().to_int_clamped(1, window.last - at)
    next_reading = probe(next)
    if next_reading.state != reading.state {
      found.push(Stretch { state: reading.state, span: Span { first, last: at } })
      first = next
    }

    at = next
    reading = next_reading
  }

  found.push(Stretch { state: reading.state, span: Span { first, last: at } })
  found
}

// Returns the time that's `step` of `steps` even steps through the span.
pub fn part_way(span: Span, step: Int, steps: Int) -> Int {
  require 0 <= step <= steps, steps > 0
  claim span.has(result)

  span.first + (span.last - span.first) * step / steps
}

const peak_samples = 16

// Returns the second at which `height` is greatest. It samples the span and then closes in on the
// best sample, so that a curve with two humps doesn't mislead it.
pub fn peak(span: Span, height: fn(Int) -> F64) -> Int {
  claim span.has(result)

  var best = span.first, best_height = height(best), around = span
  loop {
    for step in 0..=peak_samples {
      at = part_way(around, step, peak_samples)
      here = height(at)
      if here > best_height {
        best = at
        best_height = here
      }
    }

    if around.seconds() <= peak_samples { return best }
    gap = around.seconds().ceil_div(peak_samples)
    around = Span { first: max(span.first, best - gap), last: min(span.last, best + gap) }
  }
}
