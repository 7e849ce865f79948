// Puts each eclipse together with what every town sees of it, and with its rank.
import parallel
import ./calendar { Span }
import ./search { Eclipse }
import ./sighting { Sighting }
import ./sky { Sky }
import ./wishes { Outcome, Score }
import ./world { Wish, World }

// `sightings` has one item for each of the world's towns, in the same order.
pub data Entry { eclipse: Eclipse, sightings: List<Sighting?>, score: Score, rank: Int }

pub spec fn are_in_date_order(entries: [Entry]) -> Bool {
  every later in 0..entries.size {
    every earlier in 0..later {
      entries[earlier].eclipse.span.last < entries[later].eclipse.span.first
    }
  }
}

pub fn compile(setting: World, years: Span) -> List<Entry> {
  claim if succeeds { are_in_date_order(result) }
  claim if succeeds {
    every a in result {
      every b in result {
        if a.score.granted > b.score.granted { a.rank < b.rank }
      }
    }
  }

  system = Sky(setting)
  zeniths = setting.towns.map(town => sky.zenith_at(town.latitude, town.longitude))
  wished_towns = setting.wishes.map(wish => {
    setting.find_town(wish.town) else panic("a wish's town is checked as the world is read")
  })

  eclipses = search.eclipses(system, years)
  sightings = parallel.map(eclipses, eclipse => {
    zeniths.map(zenith => sighting.follow(system, zenith, eclipse.span))
  })

  scores = sightings.map(seen => score(setting.wishes, wished_towns, seen))
  ranks = wishes.ranks(scores)

  List.filled_by(eclipses.size, index => Entry {
    eclipse: eclipses[index],
    sightings: sightings[index],
    score: scores[index],
    rank: ranks[index],
  })
}

fn score(wish_list: [Wish], wished_towns: [Size], sightings: [Sighting?]) -> Score {
  var total = Score {}
  for index, wish in wish_list { total.add(wish, Outcome(sightings[wished_towns[index]])) }
  total
}

// Keeps the best `count` entries, without reordering them.
pub fn keep_best(edit entries: List<Entry>, count: Int) {
  claim entries.all(entry => entry.rank <= count)
  claim entries.size == (old entries).count(entry => entry.rank <= count)
  claim if are_in_date_order(old entries) { are_in_date_order(entries) }

  entries.retain(entry => entry.rank <= count)
}
