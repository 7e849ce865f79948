// Finds the seconds at which something changes or peaks, without looking at every second.
import ./calendar { Span }

// A state, and a promise that it won't change for at least `steady_seconds`.
pub data Reading<T> { state: T, steady_seconds: F64 }

pub data Stretch<T> { state: T, span: Span }

pub spec fn are_in_order<T>(stretches: [Stretch<T>]) -> Bool {
  every later in 0..stretches.size {
    every earlier in 0..later { stretches[earlier].span.last < stretches[later].span.first }
  }
}

// A stride stops a little short of its promise, in case that was rounded up.
const caution = 0.999

pub fn Reading.sure_seconds(self) -> Int {
  (@steady_seconds * caution).floor().to_int_clamped(0, Int.max_value())
}

// The state never changes sooner than a reading said that it could. That rests on the geometry, so
// the proofs take it as given, and the tests check it.
pub spec fn keeps_promises<T: Equal + Copy>(window: Span, probe: fn(Int) -> Reading<T>) -> Bool {
  every at in window.first..=window.last {
    every later in at..=window.last {
      if later - at <= probe(at).sure_seconds() { probe(later).state == probe(at).state }
    }
  }
}

// Splits the window wherever the state changes. Each stride follows the last reading's
// promise, so strides shrink to one second as a change nears. No fixed step is involved, which is
// why even a state that lasts one second is found.
pub fn stretches<T: Equal + Copy>(window: Span, probe: fn(Int) -> Reading<T>) -> List<Stretch<T>> {
  claim are_in_order(result)
  claim every stretch in result {
    window.first <= stretch.span.first and stretch.span.last <= window.last
  }

  claim every stretch in result {
    probe(stretch.span.first).state == stretch.state
      and probe(stretch.span.last).state == stretch.state
  }

  // Nothing is missed: the stretches fill the window, each has one state throughout, and the state
  // changes from one to the next.
  claim result.size > 0 and result[0].span.first == window.first
  claim result[result.size - 1].span.last == window.last
  claim every index in 1..result.size { result[index - 1].state != result[index].state }
  claim if keeps_promises(window, probe) {
    every index in 1..result.size { result[index - 1].span.last + 1 == result[index].span.first }
  }

  claim if keeps_promises(window, probe) {
    every at in window.first..=window.last {
      any stretch in result { stretch.span.has(at) }
    }
  }

  claim if keeps_promises(window, probe) {
    every stretch in result {
      every at in stretch.span.first..=stretch.span.last { probe(at).state == stretch.state }
    }
  }

  var found = List<Stretch<T>>(), first = window.first, at = window.first, reading = probe(at)
  while at < window.last {
    invariant identical(reading, probe(at))

    // The seconds that were stepped over had the same state as those that were read.
    invariant if keeps_promises(window, probe) {
      every second in first..=at { probe(second).state == reading.state }
    }

    next = at + reading.sure_seconds().clamp(1, window.last - at)
    next_reading = probe(next)
    if next_reading.state != reading.state {
      found.push(Stretch { state: reading.state, span: Span { first, last: at } })
      first = next
    }

    at = next
    reading = next_reading
  }

  found.push(Stretch { state: reading.state, span: Span { first, last: at } })
  found
}

// Returns the time that's `step` of `steps` even steps through the span.
pub fn part_way(span: Span, step: Int, steps: Int) -> Int {
  require 0 <= step <= steps, steps > 0
  claim span.has(result)

  span.first + (span.last - span.first) * step / steps
}

// Between any two seconds, the height stays under the ceiling that's worked out from those two.
// Like a reading's promise, that rests on the geometry, and the tests check it. A gap's length has
// to fit in an Int.
pub spec fn stays_under<T: Copy>(
  span: Span,
  probe: fn(Int) -> T,
  height: fn(T) -> F64,
  ceiling: fn(T, T, Int) -> F64,
) -> Bool {
  every from in span.first..=span.last {
    every to in from..=min(span.last, from + Int.max_value()) {
      every at in from + 1..to {
        height(probe(at)) <= ceiling(probe(from), probe(to), to - from)
      }
    }
  }
}

data Sample<T> { at: Int, seen: T, height: F64 }

fn take_sample<T: Copy + Owned>(at: Int, probe: fn(Int) -> T, height: fn(T) -> F64) -> Sample<T> {
  seen = probe(at)
  Sample { at, seen, height: height(seen) }
}

// Returns the first second at which what `probe` sees has its greatest height. A gap between two
// samples is halved until its ceiling shows that it holds nothing better, so no hump is missed,
// however many there are and however alike.
pub fn peak<T: Copy + Owned>(
  span: Span,
  probe: fn(Int) -> T,
  height: fn(T) -> F64,
  ceiling: fn(T, T, Int) -> F64,
) -> Int {
  claim span.has(result)
  claim if stays_under(span, probe, height, ceiling) {
    every at in span.first..=span.last { not (height(probe(at)) > height(probe(result))) }
  }

  (first, last) = (take_sample(span.first, probe, height), take_sample(span.last, probe, height))
  best_in_gap(first, last, better(first, last), probe, height, ceiling).at
}

// Returns `best`, or the best of the seconds between `from` and `to` if that's better.
fn best_in_gap<T: Copy + Owned>(
  from: Sample<T>,
  to: Sample<T>,
  best: Sample<T>,
  probe: fn(Int) -> T,
  height: fn(T) -> F64,
  ceiling: fn(T, T, Int) -> F64,
) -> Sample<T> {
  proved require from.at <= to.at
  proved require identical(from.seen, probe(from.at)) and identical(to.seen, probe(to.at))
  claim identical(result, best)
    or (from.at < result.at < to.at and identical(result.height, height(probe(result.at))))
  claim result.height >= best.height or identical(result.height, best.height)
  claim if stays_under(Span { first: from.at, last: to.at }, probe, height, ceiling) {
    every at in from.at + 1..to.at { not (height(probe(at)) > result.height) }
  }

  seconds = to.at - from.at
  if seconds <= 1 or ceiling(from.seen, to.seen, seconds) < best.height { return best }

  middle = take_sample(from.at + seconds / 2, probe, height)
  var found = better(best, middle)

  // The higher half goes first, since what it holds is likely to rule out the other.
  if from.height >= to.height {
    found = best_in_gap(from, middle, found, probe, height, ceiling)
    best_in_gap(middle, to, found, probe, height, ceiling)
  } else {
    found = best_in_gap(middle, to, found, probe, height, ceiling)
    best_in_gap(from, middle, found, probe, height, ceiling)
  }
}

fn better<T: Copy + Owned>(a: Sample<T>, b: Sample<T>) -> Sample<T> {
  if b.height > a.height or (b.height == a.height and b.at < a.at) { b } else { a }
}
