type Length = Int where 1 <= it <= 5000
type Lengths = List<Length> where it.size > 0

// The state is the number of the run that `at` is in, and the promise is `trust` times the truth.
fn read_runs(lengths: [Length], at: Int, trust: F64) -> Reading<Int> {
  var end = 0
  for index, length in lengths {
    end += length
    if at < end {
      return Reading { state: index, steady_seconds: F64(end - 1 - at) * trust }
    }
  }

  panic("the scan left its window")
}

test "every change is found to the second, however timid the promises" (lengths: Lengths) {
  trust = each(0.0, 0.3, 1.0)
  found = stretches(Span { first: 0, last: lengths.sum() - 1 }, at => read_runs(lengths, at, trust))

  expect found.size == lengths.size
  for index, stretch in found {
    expect stretch.state == index
    expect stretch.span == Span { first: lengths[..index].sum(), last: lengths[..=index].sum() - 1 }
  }
}

test "a promise with no end takes one stride" {
  window = Span { first: -5, last: 1 << 50 }
  expect stretches(window, _ => Reading { state: true, steady_seconds: F64.infinity() })
    == [Stretch { state: true, span: window }]
}

// Finds the peak of a curve that changes by at most 1 a second.
fn gentle_peak(last: Int, curve: fn(Int) -> F64) -> Int {
  peak(
    Span { first: 0, last },
    curve,
    height => height,
    (from, to, seconds) => { (from + to + F64(seconds)) / 2.0 },
  )
}

test "a peak is found to the second, or at the end that's nearest" (length: Length, top: i16) {
  expect gentle_peak(length, at => -F64(at - top).abs()) == Int(top).clamp(0, length)
}

test "the higher of two humps wins" {
  expect gentle_peak(10_000, at => max(-F64(at - 4000).abs(), 700.0 - F64(at - 9123).abs())) == 9123
}

test "the highest of any number of humps wins, and of equals the first" (tops: [(Length, u8)]) {
  heights = List.filled_by(
    5001,
    at => tops.map(((top, height)) => height % 4 - (at - top).abs()).max() else 0,
  )
  expect gentle_peak(5000, at => F64(heights[at])) == heights.find(heights.max() else 0)
}
