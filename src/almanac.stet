// Puts each eclipse together with what every town sees of it, and with its rank.
import parallel
import ./calendar { Span }
import ./search { Eclipse }
import ./sighting { Sighting }
import ./sky { Sky, Vector }
import ./wishes { Outcome, Score }
import ./world { Town, Wish, World }

// `sightings` has one item for each of the world's towns, in the same order.
pub data Entry { eclipse: Eclipse, sightings: List<Sighting?>, score: Score, rank: Int }

pub spec fn are_in_date_order(entries: [Entry]) -> Bool {
  every later in 0..entries.size {
    every earlier in 0..later {
      entries[earlier].eclipse.span.last < entries[later].eclipse.span.first
    }
  }
}

// Each sighting is that of its own town, in this eclipse.
pub spec fn is_true_to(setting: World, entry: Entry) -> Bool {
  entry.sightings.size == setting.towns.size and every index, town in setting.towns {
    identical(entry.sightings[index], seen_from(Sky(setting), town, entry.eclipse))
  }
}

pub spec fn seen_from(system: Sky, town: Town, eclipse: Eclipse) -> Sighting? {
  sighting.follow(system, sky.zenith_of(town), eclipse.span)
}

// A wish earns its weight if it comes true in the town that it names.
spec fn points(setting: World, wish: Wish, sightings: [Sighting?]) -> Int {
  town = setting.find_town(wish.town) else return 0
  seen = sightings.get(town) else return 0
  if wishes.is_granted(wish, Outcome(seen)) { wish.weight } else { 0 }
}

spec fn points_during(setting: World, wish: Wish, system: Sky, eclipse: Span) -> Int {
  index = setting.find_town(wish.town) else return 0
  town = setting.towns.get(index) else return 0
  seen = sighting.follow(system, sky.zenith_of(town), eclipse)
  if wishes.is_granted(wish, Outcome(seen)) { wish.weight } else { 0 }
}

// The points that the world's wishes earn in an eclipse under some sky, which needn't be its own.
pub spec fn worth(setting: World, system: Sky, eclipse: Span) -> Int {
  setting.wishes.sum(wish => points_during(setting, wish, system, eclipse))
}

pub proof fn points_are_worth(setting: World, entry: Entry) {
  require is_true_to(setting, entry) and Sky(setting) returns _
  claim setting.wishes.sum(wish => points(setting, wish, entry.sightings))
    == worth(setting, Sky(setting), entry.eclipse.span)
}

// A world's moon only changes the points through the sky.
pub proof fn same_worth(a: World, b: World, system: Sky, eclipse: Span) {
  require identical(a.towns, b.towns) and identical(a.wishes, b.wishes)
  claim worth(a, system, eclipse) == worth(b, system, eclipse)
}

spec fn is_seen(sightings: [Sighting?]) -> Bool {
  any seen in sightings { seen is not none }
}

// No town has more cover than this, and one has just this much, unless none sees the eclipse.
spec fn is_darkest(cover: Int, sightings: [Sighting?]) -> Bool {
  (every town in sightings {
    if town is some(seen) { seen.view.cover() <= cover }
  })
    and if is_seen(sightings) {
      any town in sightings { town is some(seen) and seen.view.cover() == cover }
    } else {
      cover == 0
    }
}

pub fn compile(setting: World, years: Span) -> List<Entry> {
  claim if succeeds { are_in_date_order(result) }
  claim if succeeds {
    every a in result {
      every b in result {
        if a.score.granted > b.score.granted { a.rank < b.rank }
      }
    }
  }

  // The ranks run from 1, with no gap or repeat.
  claim if succeeds {
    every entry in result { 1 <= entry.rank <= result.size }
  }

  claim if succeeds {
    every rank in 1..=result.size {
      any entry in result { entry.rank == rank }
    }
  }

  // A later eclipse only ranks ahead of an earlier one by beating it.
  claim if succeeds {
    every later, b in result {
      every a in result[..later] {
        if wishes.beats(b.score, a.score) { b.rank < a.rank } else { a.rank < b.rank }
      }
    }
  }

  // An eclipse that nobody sees never crowds out one that's seen, except by a wish for nothing.
  claim if succeeds {
    every seen in result {
      every unseen in result {
        if is_seen(seen.sightings) and not is_seen(unseen.sightings) and unseen.rank <= seen.rank {
          unseen.score.granted > seen.score.granted
            and any wish in setting.wishes { wish.sees == :nothing }
        }
      }
    }
  }

  // There's an entry for each eclipse that the search finds, and for nothing else.
  claim if search.eclipses(Sky(setting), years) returns found {
    succeeds
      and result.size == found.size
      and every index, entry in result { entry.eclipse == found[index] }
  }

  claim if succeeds {
    every entry in result { is_true_to(setting, entry) }
  }

  claim if succeeds {
    every entry in result {
      entry.score.granted == setting.wishes.sum(wish => points(setting, wish, entry.sightings))
        and entry.score.is_seen == is_seen(entry.sightings)
        and is_darkest(entry.score.darkest, entry.sightings)
    }
  }

  system = Sky(setting)
  zeniths = setting.towns.map(town => sky.zenith_of(town))
  wished_towns = setting.wishes.map(wish => setting.wished_town(wish))

  eclipses = search.eclipses(system, years)
  sightings = parallel.map(eclipses, eclipse => {
    zeniths.map(zenith => sighting.follow(system, zenith, eclipse.span))
  })

  scores = sightings.map(seen => score(setting, wished_towns, seen))
  ranks = wishes.ranks(scores)

  List.filled_by(eclipses.size, index => Entry {
    eclipse: eclipses[index],
    sightings: sightings[index],
    score: scores[index],
    rank: ranks[index],
  })
}

fn score(setting: World, wished_towns: [Size], sightings: [Sighting?]) -> Score {
  proved require wished_towns.size == setting.wishes.size
  proved require every index, wish in setting.wishes {
    setting.find_town(wish.town) == wished_towns[index]
  }

  claim result.granted == setting.wishes.sum(wish => points(setting, wish, sightings))
  claim result.is_seen == is_seen(sightings) and is_darkest(result.darkest, sightings)
  claim result.granted >= 0
  claim if result.granted > 0 and not result.is_seen {
    any wish in setting.wishes { wish.sees == :nothing }
  }

  darkest = sightings.filter_map(seen => seen?.view.cover()).max()
  Score {
    ..score_wishes(setting, wished_towns, sightings),
    is_seen: darkest is not none,
    darkest: darkest else 0,
  }
}

// This only looks at the towns that have wishes.
fn score_wishes(setting: World, wished_towns: [Size], sightings: [Sighting?]) -> Score {
  proved require wished_towns.size == setting.wishes.size
  proved require every index, wish in setting.wishes {
    setting.find_town(wish.town) == wished_towns[index]
  }

  claim result.granted == setting.wishes.sum(wish => points(setting, wish, sightings))

  var total = Score {}
  for index, wish in setting.wishes { total.add(wish, Outcome(sightings[wished_towns[index]])) }
  total
}

// Counts an eclipse's points, and spends no time on the towns that no wish names.
pub type Jury { pub readonly setting: read World, wished_towns: List<Size>, zeniths: List<Vector?> }
  claim @wished_towns.size == @setting.wishes.size and @zeniths.size == @setting.towns.size
  claim every index, wish in @setting.wishes {
    @setting.find_town(wish.town) == @wished_towns[index]
  }

  claim every index, town in @setting.towns {
    if @wished_towns.has(index) {
      @zeniths[index] is some(zenith) and identical(zenith, sky.zenith_of(town))
    }
  }

pub fn Jury.new(setting: World) -> Jury {
  claim identical(result.setting, setting)

  wished_towns = setting.wishes.map(wish => setting.wished_town(wish))
  zeniths = List.filled_by(setting.towns.size, index => {
    town = setting.towns[index]
    if wished_towns.has(index) { sky.zenith_of(town) } else { none }
  })

  Jury { setting, wished_towns, zeniths }
}

pub fn Jury.points(self, system: Sky, eclipse: Span) -> Int {
  claim result == worth(@setting, system, eclipse)

  sightings = @zeniths.map(zenith => sighting.follow(system, try zenith, eclipse))
  score_wishes(@setting, @wished_towns, sightings).granted
}

// Keeps the best `count` entries, without reordering them.
pub fn keep_best(edit entries: List<Entry>, count: Int) {
  claim entries.all(entry => entry.rank <= count)
  claim entries.size == (old entries).count(entry => entry.rank <= count)
  claim identical(entries, (old entries).filter(entry => entry.rank <= count))
  claim if are_in_date_order(old entries) { are_in_date_order(entries) }

  entries.retain(entry => entry.rank <= count)
}
