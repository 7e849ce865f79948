// Puts each eclipse together with what every town sees of it.
import ./calendar { Span }
import ./search { Eclipse }
import ./sighting { Sighting }
import ./sky { Sky }
import ./world { World }

// `sightings` has one item for each of the world's towns, in the same order.
pub data Entry { eclipse: Eclipse, sightings: List<Sighting?> }

pub spec fn are_in_date_order(entries: [Entry]) -> Bool {
  every later in 0..entries.size {
    every earlier in 0..later {
      entries[earlier].eclipse.span.last < entries[later].eclipse.span.first
    }
  }
}

pub fn compile(setting: World, years: Span) -> List<Entry> {
  claim if succeeds { are_in_date_order(result) }

  system = Sky(setting)
  zeniths = setting.towns.map(town => sky.zenith_at(town.latitude, town.longitude))
  search.eclipses(system, years).map(eclipse => Entry {
    eclipse,
    sightings: zeniths.map(zenith => sighting.follow(system, zenith, eclipse.span)),
  })
}
