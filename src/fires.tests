import random

test "smoke keeps coming back until the end" {
  root = Spot { bearing: 50, depth: 3 }
  fire = Fire { root, wakes_at: 10, breath: 30, rest: 20, runs_at: 500 }
  expect fire.smoke(125).map(wisp => (wisp.from, wisp.until)) == [(10, 40), (60, 90), (110, 125)]
  expect fire.smoke(10).is_empty()
}

test "most fires begin at a bolt that lingered, and no strike is lit twice" {
  strikes = List.filled_by(10, n => Strike { spot: Spot { bearing: n, depth: 1 }, lingers: n < 5 })
  var rng = random.new(1), lingered = 0
  for _ in 0..100 {
    roots = kindle(edit rng, strikes, 3).map(fire => fire.root)
    expect Set.of(roots).size == 3
    lingered += roots.count(root => root.bearing < 5)
  }

  expect 200 <= lingered <= 260
}
