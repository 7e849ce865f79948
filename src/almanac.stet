// Puts each eclipse together with what every town sees of it, and with its rank.
import parallel
import ./calendar { Span }
import ./scoring { Jury, is_darkest, is_seen, points, worth }
import ./search { Eclipse }
import ./sighting { Sighting }
import ./sky { Sky }
import ./wishes { Score }
import ./world { Town, World }

// `sightings` has one item for each of the world's towns, in the same order.
pub data Entry { eclipse: Eclipse, sightings: List<Sighting?>, score: Score, rank: Int }

pub spec fn are_in_date_order(entries: [Entry]) -> Bool {
  every later in 0..entries.size {
    every earlier in 0..later {
      entries[earlier].eclipse.span.last < entries[later].eclipse.span.first
    }
  }
}

// Each sighting is that of its own town, in this eclipse.
pub spec fn is_true_to(setting: World, entry: Entry) -> Bool {
  entry.sightings.size == setting.towns.size and every index, town in setting.towns {
    identical(entry.sightings[index], seen_from(Sky(setting), town, entry.eclipse))
  }
}

// This spells out the town's place, so that a slip in `sky.zenith_of` can't hide in the claims too.
pub spec fn seen_from(system: Sky, town: Town, eclipse: Eclipse) -> Sighting? {
  sighting.follow(system, sky.zenith_at(town.latitude, town.longitude), eclipse.span)
}

pub proof fn points_are_worth(setting: World, entry: Entry) {
  require is_true_to(setting, entry) and Sky(setting) returns _
  claim setting.wishes.sum(wish => points(setting, wish, entry.sightings))
    == worth(setting, Sky(setting), entry.eclipse.span)
}

pub fn compile(setting: World, years: Span) -> List<Entry> {
  claim if succeeds { are_in_date_order(result) }
  claim if succeeds {
    every a in result {
      every b in result {
        if a.score.granted > b.score.granted { a.rank < b.rank }
      }
    }
  }

  // The ranks run from 1, with no gap or repeat.
  claim if succeeds {
    every entry in result { 1 <= entry.rank <= result.size }
  }

  claim if succeeds {
    every rank in 1..=result.size {
      any entry in result { entry.rank == rank }
    }
  }

  // A later eclipse only ranks ahead of an earlier one by beating it.
  claim if succeeds {
    every later, b in result {
      every a in result[..later] {
        if wishes.beats(b.score, a.score) { b.rank < a.rank } else { a.rank < b.rank }
      }
    }
  }

  // An eclipse that nobody sees never crowds out one that's seen, except by a wish for nothing.
  claim if succeeds {
    every seen in result {
      every unseen in result {
        if is_seen(seen.sightings) and not is_seen(unseen.sightings) and unseen.rank <= seen.rank {
          unseen.score.granted > seen.score.granted
            and any wish in setting.wishes { wish.sees == :nothing }
        }
      }
    }
  }

  // There's an entry for each eclipse that the search finds, and for nothing else.
  claim if search.eclipses(Sky(setting), years) returns found {
    succeeds
      and result.size == found.size
      and every index, entry in result { entry.eclipse == found[index] }
  }

  claim if succeeds {
    every entry in result { is_true_to(setting, entry) }
  }

  claim if succeeds {
    every entry in result {
      entry.score.granted == setting.wishes.sum(wish => points(setting, wish, entry.sightings))
        and entry.score.is_seen == is_seen(entry.sightings)
        and is_darkest(entry.score.darkest, entry.sightings)
    }
  }

  system = Sky(setting)
  jury = Jury(setting)
  eclipses = search.eclipses(system, years)
  sightings = parallel.map(eclipses, eclipse => jury.sightings(system, eclipse.span))
  scores = sightings.map(seen => jury.score(seen))
  ranks = wishes.ranks(scores)

  List.filled_by(eclipses.size, index => Entry {
    eclipse: eclipses[index],
    sightings: sightings[index],
    score: scores[index],
    rank: ranks[index],
  })
}

// Keeps the best `count` entries, without reordering them.
pub fn keep_best(edit entries: List<Entry>, count: Int) {
  claim identical(entries, (old entries).filter(entry => entry.rank <= count))
  claim if are_in_date_order(old entries) { are_in_date_order(entries) }

  entries.retain(entry => entry.rank <= count)
}
