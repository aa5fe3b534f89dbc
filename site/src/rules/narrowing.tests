import ./fixtures { january, july, plain }
import ./guide { Climate }

const start = Bounds.around(as_expected)

fn fern_limit(day: Int, days_after: Int, feel: Feel, climate: Climate = :ordinary) -> Limit {
  fern = Planting { kind: :boston_fern, container: plain }
  limit_from(Clue { day, days_after, feel, climate }, fern, :north)
}

test "a clue is measured against the guide's time for its season and room" {
  expect fern_limit(july, 4, :dry) == :at_most(1000)
  expect fern_limit(january, 4, :dry) == :at_most(500)
  expect fern_limit(january, 4, :dry, climate: :humid) == :at_most(400)
  expect fern_limit(july, 4, :damp) == :at_least(1250)
  expect fern_limit(july, 1, :wet) == :at_least(750)
  expect fern_limit(july, 8, :wet) == :at_least(3000)
}

test "a floor raises the low end, and a ceiling lowers the high one" {
  expect start == Bounds { low: 600, high: 1400 }
  expect narrow(start, [:at_least(900)]) == Bounds { low: 800, high: 1400 }
  expect narrow(start, [:at_least(900), :at_most(1100)]) == Bounds { low: 800, high: 1200 }
}

test "a clue that says nothing new changes nothing" {
  expect narrow(start, [:at_least(300), :at_most(5000)]) == start
}

test "one wild clue moves the bounds by only half" {
  expect narrow(start, [:at_least(6000)]) == Bounds { low: 901, high: 2101 }
  expect narrow(start, [:at_most(10)]) == Bounds { low: 300, high: 700 }
}
