// Judges eclipses by the author's wishes, and ranks them.
import ./sighting { Sighting }
import ./view { Cover, Phase }
import ./world { Wish }

// The facts about one town's eclipse that a wish can ask for.
pub data Outcome {
  kind: Phase,
  cover: Cover,
  climax_seconds: Int,
  visit_seconds: Int,
  sun_degrees: F64,
}

pub fn Outcome.new(sighting: Sighting?) -> Outcome {
  // A wish is judged by the same kind, cover and times that the list gives for the town.
  claim if sighting is some(given) {
    result.kind == given.kind()
      and result.cover == given.view.cover()
      and result.climax_seconds == given.climax.seconds()
      and result.visit_seconds == given.visit.seconds()
  } else {
    not result.kind.is_eclipse()
  }

  seen = sighting else return Outcome {
    kind: :clear,
    cover: 0,
    climax_seconds: 0,
    visit_seconds: 0,
    sun_degrees: 0.0,
  }

  Outcome {
    kind: seen.kind(),
    cover: seen.view.cover(),
    climax_seconds: seen.climax.seconds(),
    visit_seconds: seen.visit.seconds(),
    sun_degrees: seen.view.altitude.to_degrees(),
  }
}

pub fn is_granted(wish: Wish, outcome: Outcome) -> Bool {
  // Nothing but totality will do for a wish for it, and totality spoils a wish for a partial.
  claim if result and wish.sees == :total { outcome.kind == :total }
  claim if result and wish.sees == :partial { outcome.kind == :partial }
  claim if result and wish.sees == :annular { outcome.kind == :annular }
  claim if result and wish.sees == :something { outcome.kind is :partial | :annular | :total }
  claim if result and wish.sees == :nothing { outcome.kind is :clear | :sun_down }

  first_unmet(wish, outcome) is none
}

// What a wish can ask for, by the names of its fields in the world file.
pub type Demand = sees | min_cover_percent | min_minutes | min_sun_degrees

pub fn first_unmet(wish: Wish, outcome: Outcome) -> Demand? {
  is_right_kind = match wish.sees {
    :total => outcome.kind == :total
    :annular => outcome.kind == :annular
    :partial => outcome.kind == :partial
    :something => outcome.kind.is_eclipse()
    :nothing => not outcome.kind.is_eclipse()
  }

  seconds = if wish.sees == :something { outcome.visit_seconds } else { outcome.climax_seconds }
  if not is_right_kind { return :sees }
  if F64(outcome.cover) / 10.0 < wish.min_cover_percent { return :min_cover_percent }
  if F64(seconds) / 60.0 < wish.min_minutes { return :min_minutes }
  if outcome.sun_degrees >= wish.min_sun_degrees { none } else { :min_sun_degrees }
}

// An eclipse that's good enough for a particular wish is never too little for "something".
pub proof fn any_kind_is_something(wish: Wish, sighting: Sighting?) {
  claim if wish.sees != :nothing and is_granted(wish, Outcome(sighting)) {
    is_granted(Wish { ..wish, sees: :something }, Outcome(sighting))
  }
}

// Each field breaks the ties of those above it. Points come first even if no town sees the eclipse,
// since a wish for nothing earns it some, and more points never rank lower.
pub data Score {
  granted: Int,    // the sum of what the wishes have `earned`
  is_seen: Bool,   // by any town, with a wish or without
  closeness: Int,  // the sum of the wishes' `closeness`
  darkest: Cover,  // the most cover in any town, with a wish or without
}

pub fn earned(wish: Wish, outcome: Outcome) -> Int {
  if is_granted(wish, outcome) { wish.weight } else { 0 }
}

// This is higher for a darker sky where an eclipse is wished for, and a brighter where it isn't.
pub fn closeness(wish: Wish, outcome: Outcome) -> Int {
  wish.weight * if wish.sees == :nothing { 1000 - outcome.cover } else { outcome.cover }
}

pub spec fn beats(a: Score, b: Score) -> Bool {
  if a.granted != b.granted { return a.granted > b.granted }
  if a.is_seen != b.is_seen { return a.is_seen }
  if a.closeness != b.closeness { return a.closeness > b.closeness }
  a.darkest > b.darkest
}

// The best score has the least of these.
fn Score.order(self) -> (Int, Bool, Int, Int) { (-@granted, not @is_seen, -@closeness, -@darkest) }

// Returns the rank of each score, from 1 for the best. Of two equal scores, the earlier wins.
pub fn ranks(scores: [Score]) -> List<Int> {
  claim result.size == scores.size
  claim every rank in result { 1 <= rank <= scores.size }
  claim every rank in 1..=scores.size { result.has(rank) }
  claim every a in 0..scores.size {
    every b in 0..scores.size {
      (a == b or result[a] != result[b])
        and (scores[a].granted <= scores[b].granted or result[a] < result[b])
    }
  }

  claim every later in 0..scores.size {
    every earlier in 0..later {
      (result[later] < result[earlier]) == beats(scores[later], scores[earlier])
    }
  }

  best_first = List.filled_by(scores.size, index => index).sorted_by(index => scores[index].order())

  var ranked = List.filled(scores.size, 0)
  for place, index in best_first {
    invariant every done in 0..place { ranked[best_first[done]] == done + 1 }

    ranked[index] = place + 1
  }

  ranked
}
