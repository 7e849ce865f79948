import ./calendar { Calendar }
import ./model
import ./samples { ardra, quick_world }
import ./view { Phase }
import ./wishes { Outcome }
import ./world { Sight, Wish }

fn two_centuries(setting: World) -> List<Entry> {
  compile(setting, Calendar(setting.planet).years(1, 200))
}

fn kind_in(entry: Entry, town: Int) -> Str { entry.sightings[town]?.kind().name else "nothing" }

test "the best eclipse is total in one city and partial in the other" {
  best = two_centuries(ardra()).first_where(entry => entry.rank == 1) else panic("there's a best")
  expect best.score.granted == 6
  expect [0, 1, 5].map(town => kind_in(best, town)) == ["total", "partial", "nothing"]
}

test "each wish is judged in its own town, with its own weight" {
  var setting = ardra()
  setting.wishes = [
    Wish { town: "saltgate", sees: :total, weight: 10 },
    Wish { town: "Velmar", sees: :partial },
  ]

  for entry in two_centuries(setting) {
    expect (entry.score.granted / 10 == 1) == (kind_in(entry, 4) == "total")
    expect (entry.score.granted % 10 == 1) == (kind_in(entry, 0) == "partial")
  }
}

test "a jury gives each eclipse the points that it has in the list" {
  setting = ardra()
  jury = Jury(setting)
  for entry in two_centuries(setting) {
    expect jury.points(Sky(setting), entry.eclipse.span) == entry.score.granted
  }
}

test "a wish's minimums are held to the town's true length of totality and height of the sun" {
  var setting = ardra()
  saltgate = setting.towns[4]
  year = Calendar(setting.planet).years(1, 1)
  entry = compile(setting, year)[2]
  span = entry.eclipse.span
  seconds = List
    .filled_by(span.seconds(), second => model.phase(setting, saltgate, span.first + second))
    .count(phase => phase == :total)
  greatest = entry.sightings[4]?.greatest else panic("it's total in Saltgate")
  degrees = model.sun_degrees(setting, saltgate, greatest)

  wish = Wish { town: "Saltgate", sees: :total }
  setting.wishes = [
    Wish { ..wish, min_minutes: F64(seconds) / 60.0, weight: 1 },
    Wish { ..wish, min_minutes: F64(seconds + 1) / 60.0, weight: 10 },
    Wish { ..wish, min_sun_degrees: degrees - 0.001, weight: 100 },
    Wish { ..wish, min_sun_degrees: degrees + 0.001, weight: 1000 },
  ]

  expect compile(setting, year)[2].score.granted == 101
}

fn grants(seen: Sighting, sees: Sight, seconds: Int) -> Bool {
  wishes.is_granted(Wish { town: "A", sees, min_minutes: F64(seconds) / 60.0 }, Outcome(seen))
}

test "in odd worlds, a wish gets every second of what it asks to see, and no more" {
  var kinds = Set<Phase>(), longer_visits_passed_over = 0
  for seed in 0..60 {
    setting = quick_world(seed)
    for entry in compile(setting, Calendar(setting.planet).years(1, 12)) {
      for index, town in setting.towns {
        seen = entry.sightings[index] else continue
        kind = model.phase(setting, town, seen.greatest)
        own_sight = Sight.from_name(kind.name) else panic("each kind can be wished for")
        climax = model.run_around(setting, town, seen.greatest, phase => phase == kind)
        visit = model.run_around(setting, town, seen.greatest, phase => {
          phase is :partial | :annular | :total
        })

        for (sees, span) in [(own_sight, climax), (Sight.something, visit)] {
          expect grants(seen, sees, span.seconds()) and not grants(seen, sees, span.seconds() + 1)
        }

        kinds.add(kind)
        ends = seen.contacts.filter(c => c.event is :first_touch | :sunrise | :last_touch | :sunset)
        if ends.chunks(2).any(pair => pair[1].at - pair[0].at > visit.seconds()) {
          longer_visits_passed_over += 1
        }
      }
    }
  }

  expect kinds.size == 3 and longer_visits_passed_over > 0
}

fn is_unseen(entry: Entry) -> Bool { entry.sightings.all(seen => seen is none) }

fn cover_in(entry: Entry, town: Int) -> Int { entry.sightings[town]?.view.cover() else 0 }

fn most_cover(entry: Entry) -> Int {
  List.filled_by(entry.sightings.size, town => cover_in(entry, town)).max() else 0
}

fn expect_best_first(entries: [Entry]) {
  expect entries.map(entry => entry.rank) == List.filled_by(entries.size, index => index + 1)
}

test "a score adds up the closeness of every wish, granted or not" {
  setting = ardra()
  for entry in two_centuries(setting) {
    expect entry.score.closeness
      == 3 * cover_in(entry, 0) + 2 * cover_in(entry, 1) + (1000 - cover_in(entry, 5))
  }
}

test "of two near misses, the darker ranks higher, then the darker in any town, and then the earlier" {
  entries = two_centuries(World { ..ardra(), wishes: [Wish { town: "Velmar", sees: :annular }] })
  expect_best_first(
    entries.sorted_by(entry => (is_unseen(entry), -cover_in(entry, 0), -most_cover(entry)))
  )
}

test "with no wishes, the darkest eclipses rank first, and those that nobody sees last" {
  entries = two_centuries(World { ..ardra(), wishes: [] })
  expect entries.size == 660 and entries.count(is_unseen) == 347
  expect_best_first(entries.sorted_by(entry => (is_unseen(entry), -most_cover(entry))))
}

test "with no towns, the earlier eclipse ranks higher" {
  expect_best_first(two_centuries(World { ..ardra(), towns: [], wishes: [] }))
}

test "an eclipse that nobody sees only stays ahead of those with fewer points" {
  entries = two_centuries(ardra())
  (unseen, seen) = (entries.filter(is_unseen), entries.filter(entry => not is_unseen(entry)))

  // Each has the point for Far Anselm's wish for nothing.
  expect unseen.all(entry => entry.score.granted == 1)
  expect seen.count(entry => entry.score.granted == 0) == 106
  for a in unseen {
    for b in seen { expect (a.rank < b.rank) == (b.score.granted == 0) }
  }
}

test "with equal points, being seen counts for more than a bright sky where none is wished for" {
  wishes = [Wish { town: "Velmar", sees: :nothing }, Wish { town: "Oskerry", sees: :something }]
  entries = two_centuries(World { ..ardra(), wishes }).filter(entry => entry.score.granted == 1)
  best_first = entries.sorted_by(entry => entry.rank)
  expect entries.any(entry => cover_in(entry, 0) > cover_in(entry, 1)) and entries.any(is_unseen)
  expect best_first.map(is_unseen).is_sorted()
}

test "the best few stay in date order" {
  var entries = two_centuries(ardra())
  keep_best(edit entries, 5)
  expect entries.map(entry => entry.rank).sorted() == [1, 2, 3, 4, 5]
  expect entries.map(entry => entry.eclipse.span.first).is_sorted()
}

test "no town sees a deeper eclipse than the list's heading calls it" {
  setting = quick_world(each(0..100))
  for entry in compile(setting, Calendar(setting.planet).years(1, 20)) {
    for seen in entry.sightings.filter_map(sighting => sighting) {
      expect seen.kind().depth <= entry.eclipse.kind.depth
    }
  }
}
