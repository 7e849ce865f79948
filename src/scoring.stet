// Works out what the towns see of an eclipse, and what that's worth by the wishes.
import ./calendar { Span }
import ./sighting { Sighting }
import ./sky { Sky, Vector }
import ./wishes { Outcome, Score }
import ./world { Wish, World }

// A wish earns its weight if it comes true in the town that it names.
pub spec fn points(setting: World, wish: Wish, sightings: [Sighting?]) -> Int {
  town = setting.find_town(wish.town) else return 0
  seen = sightings.get(town) else return 0
  if wishes.is_granted(wish, Outcome(seen)) { wish.weight } else { 0 }
}

spec fn points_during(setting: World, wish: Wish, system: Sky, eclipse: Span) -> Int {
  index = setting.find_town(wish.town) else return 0
  town = setting.towns.get(index) else return 0
  seen = sighting.follow(system, sky.zenith_of(town), eclipse)
  if wishes.is_granted(wish, Outcome(seen)) { wish.weight } else { 0 }
}

// The points that the world's wishes earn in an eclipse under some sky, which needn't be its own.
pub spec fn worth(setting: World, system: Sky, eclipse: Span) -> Int {
  setting.wishes.sum(wish => points_during(setting, wish, system, eclipse))
}

// A world's moon only changes the points through the sky.
pub proof fn same_worth(a: World, b: World, system: Sky, eclipse: Span) {
  require identical(a.towns, b.towns) and identical(a.wishes, b.wishes)
  claim worth(a, system, eclipse) == worth(b, system, eclipse)
}

pub spec fn is_seen(sightings: [Sighting?]) -> Bool {
  any seen in sightings { seen is not none }
}

// No town has more cover than this, and one has just this much, unless none sees the eclipse.
pub spec fn is_darkest(cover: Int, sightings: [Sighting?]) -> Bool {
  (every town in sightings {
    if town is some(seen) { seen.view.cover() <= cover }
  })
    and if is_seen(sightings) {
      any town in sightings { town is some(seen) and seen.view.cover() == cover }
    } else {
      cover == 0
    }
}

// A world's towns and wishes, looked up once for the many eclipses of a search or a staging.
pub type Jury {
  pub readonly setting: read World,
  wished_towns: List<Size>,  // for each wish, the position of its town
  zeniths: List<Vector>,     // for each town
  has_wish: List<Bool>,      // for each town
}
  claim @wished_towns.size == @setting.wishes.size
  claim @zeniths.size == @setting.towns.size and @has_wish.size == @setting.towns.size
  claim every index, wish in @setting.wishes {
    @setting.find_town(wish.town) == @wished_towns[index]
  }

  claim every index, town in @setting.towns {
    identical(@zeniths[index], sky.zenith_of(town)) and @has_wish[index] == @wished_towns.has(index)
  }

pub fn Jury.new(setting: World) -> Jury {
  claim identical(result.setting, setting)

  wished_towns = setting.wishes.map(wish => setting.wished_town(wish))
  Jury {
    setting,
    wished_towns,
    zeniths: setting.towns.map(town => sky.zenith_of(town)),
    has_wish: List.filled_by(setting.towns.size, index => wished_towns.has(index)),
  }
}

// Returns what each town sees, in the towns' order.
pub fn Jury.sightings(self, system: Sky, eclipse: Span) -> List<Sighting?> {
  @zeniths.map(zenith => sighting.follow(system, zenith, eclipse))
}

pub fn Jury.score(self, sightings: [Sighting?]) -> Score {
  claim result.granted == @setting.wishes.sum(wish => points(@setting, wish, sightings))
  claim result.is_seen == is_seen(sightings) and is_darkest(result.darkest, sightings)
  claim result.granted >= 0
  claim if result.granted > 0 and not result.is_seen {
    any wish in @setting.wishes { wish.sees == :nothing }
  }

  darkest = sightings.filter_map(seen => seen?.view.cover()).max()
  Score {
    granted: @granted(sightings),
    is_seen: darkest is not none,
    closeness: @closeness(sightings),
    darkest: darkest else 0,
  }
}

// Counts only an eclipse's points, so it spends no time on the towns that no wish names.
pub fn Jury.points(self, system: Sky, eclipse: Span) -> Int {
  claim result == worth(@setting, system, eclipse)

  @granted(List.filled_by(@zeniths.size, town => {
    if @has_wish[town] { sighting.follow(system, @zeniths[town], eclipse) } else { none }
  }))
}

fn Jury.granted(self, sightings: [Sighting?]) -> Int {
  claim result == @setting.wishes.sum(wish => points(@setting, wish, sightings))

  var total = 0
  for index, wish in @setting.wishes {
    total += wishes.earned(wish, Outcome(sightings[@wished_towns[index]]))
  }

  total
}

fn Jury.closeness(self, sightings: [Sighting?]) -> Int {
  var total = 0
  for index, wish in @setting.wishes {
    total += wishes.closeness(wish, Outcome(sightings[@wished_towns[index]]))
  }

  total
}
