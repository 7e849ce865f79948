import ./world { Sight }

fn outcome(kind: Phase, cover: Cover = 600) -> Outcome {
  Outcome { kind, cover, climax_seconds: 120, visit_seconds: 600, sun_degrees: 30.0 }
}

fn kinds_that_grant(sees: Sight) -> List<Phase> {
  Phase.all.filter(kind => is_granted(Wish { town: "A", sees }, outcome(kind)))
}

test "each sight is granted by its own kinds of eclipse" {
  expect kinds_that_grant(:total) == [:total]
  expect kinds_that_grant(:annular) == [:annular]
  expect kinds_that_grant(:partial) == [:partial]
  expect kinds_that_grant(:something) == [:partial, :annular, :total]
  expect kinds_that_grant(:nothing) == [:sun_down, :clear]
  expect is_granted(Wish { town: "A", sees: :nothing }, Outcome(none))
}

test "every minimum has to be met, and meeting it exactly is enough" {
  exact = Wish {
    town: "A",
    sees: :partial,
    min_cover_percent: 60.0,
    min_minutes: 2.0,
    min_sun_degrees: 30.0,
  }

  expect is_granted(exact, outcome(:partial))
  expect not is_granted(Wish { ..exact, min_cover_percent: 60.1 }, outcome(:partial))
  expect not is_granted(Wish { ..exact, min_minutes: 2.01 }, outcome(:partial))
  expect not is_granted(Wish { ..exact, min_sun_degrees: 30.1 }, outcome(:partial))
}

test "a wish that isn't granted fails on the first of its fields that isn't met" {
  var wish = Wish {
    town: "A",
    sees: :total,
    min_cover_percent: 61.0,
    min_minutes: 3.0,
    min_sun_degrees: 31.0,
  }

  expect first_unmet(wish, outcome(:partial)) == :sees
  wish.sees = :partial
  expect first_unmet(wish, outcome(:partial)) == :min_cover_percent
  wish.min_cover_percent = 60.0
  expect first_unmet(wish, outcome(:partial)) == :min_minutes
  wish.min_minutes = 2.0
  expect first_unmet(wish, outcome(:partial)) == :min_sun_degrees
  wish.min_sun_degrees = 30.0
  expect first_unmet(wish, outcome(:partial)) is none
}

test "a near miss scores closeness but no weight" {
  (totality, near_miss) = (Wish { town: "A", sees: :total, weight: 3 }, outcome(:partial, 999))
  expect earned(totality, near_miss) == 0 and closeness(totality, near_miss) == 2997

  nothing = Wish { town: "B", sees: :nothing, weight: 2 }
  expect earned(nothing, Outcome(none)) == 2 and closeness(nothing, Outcome(none)) == 2000
}

type Small = Int where 0 <= it <= 2

test "a rank is one more than the number of eclipses that beat it" (
  rows: List<(Small, Bool, Small, Small)>,
) {
  found = ranks(rows.map(((granted, is_seen, closeness, darkest)) => Score {
    granted,
    is_seen,
    closeness,
    darkest,
  }))

  for index, row in rows {
    better = rows.count(other => other > row) + rows[..index].count(other => other == row)
    expect found[index] == better + 1
  }
}
