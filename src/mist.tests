import random
import ./samples { land_from }

test "mist never comes from the same hollow twice" (seed: u32) {
  var rng = random.new(seed)
  mist = gather(edit rng, land_from(seed), 0.3, [])
  expect mist.size > 20 and Set.of(mist.map(wisp => wisp.root)).size == mist.size
}

test "a wisp is moved just enough to overlap the mist within a degree and a half on its ridge" {
  (bearing, depth, from, sun, moved_to) = each(
    (123, 5, 200, 400, some(129)),
    (117, 1, 130, 400, some(129)),
    (120, 3, 129, 400, some(129)),
    (120, 3, 76, 400, some(76)),
    (120, 3, 0, 76, some(76)),
    (120, 3, 0, 75, none),
    (124, 3, 200, 400, some(200)),
    (120, 9, 200, 400, some(200)),
  )

  first = Wisp { kind: :mist, root: Spot { bearing: 120, depth: 3 }, from: 100, until: 130 }
  next = Wisp { kind: :mist, root: Spot { bearing, depth }, from, until: from + 25 }
  expect fit(next, [first], sun)?.from == moved_to
}
