// Chooses the instants that the animation shows.
import ./calendar { Span }
import ./sighting { Sighting }
import ./timeline { part_way }

// The keyframes in style.html show each frame for 0.5% of the loop, so they have to change with
// this.
pub const frame_count = 200
pub const frame_milliseconds = 120

// At least half of the frames are spread evenly over the eclipse.
const most_featured_towns = 39
const slow_frames = 60
const most_slow_frames_each = 24

// Returns the frames' times, in order. They include `highlight` and the towns' greatest moments,
// and crowd around each totality or ring, which even steps could miss.
pub fn instants(eclipse: Span, sightings: [Sighting?], highlight: Int) -> List<Int> {
  claim result.size == frame_count and result.is_sorted() and result.has(highlight)

  deepest_first = sightings.filter_map(sighting => sighting).sorted_by(seen => -seen.view.cover())
  featured = deepest_first.first_items(most_featured_towns)
  central = featured.filter(seen => seen.kind() != :partial)

  var times = featured.map(seen => seen.greatest)
  for seen in central {
    margin = seen.climax.seconds() / 2
    lingering = Span {
      first: max(eclipse.first, seen.climax.first - margin),
      last: min(eclipse.last, seen.climax.last + margin),
    }

    count = min(slow_frames / central.size, most_slow_frames_each)
    for step in 1..=count { times.push(part_way(lingering, step, count + 1)) }
  }

  times.push(highlight)
  even_frames = frame_count - times.size
  (times + List.filled_by(even_frames, step => part_way(eclipse, step, even_frames - 1))).sorted()
}
