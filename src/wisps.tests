import ./samples { land_from }

// Nothing hides a crest.
const crest = Spot { bearing: 120, depth: 7 }

fn middle(puffs: [Puff]) -> Int { puffs.sum(puff => puff.spot.bearing) / puffs.size }

test "mist and smoke both drift the way that the wind blows" (seed: u32, kind: Kind) {
  country = land_from(seed)
  wisp = Wisp { kind, root: crest, from: 0, until: 10 }
  expect middle(in_sight([wisp], country, Wind.of(_ => 12), 50)) > crest.bearing + 8
  expect middle(in_sight([wisp], country, Wind.of(_ => -12), 50)) < crest.bearing - 8
}

test "a wisp rises from its root, comes free and fades away" {
  (country, calm) = (land_from(1), Wind.of(_ => 0))
  wisp = Wisp { kind: :smoke, root: crest, from: 10, until: 30 }
  ground = country.height(crest)
  expect in_sight([wisp], country, calm, 9).is_empty()
  expect in_sight([wisp], country, calm, 10).map(puff => puff.height) == [ground, ground, ground]
  expect in_sight([wisp], country, calm, 50).map(puff => puff.height).min() == ground + 21 * 6
  expect in_sight([wisp], country, calm, 84).size == 3
  expect in_sight([wisp], country, calm, 85).is_empty()
}

fn density_after_sunrise(kind: Kind, ticks: Int) -> Int {
  country = land_from(1)
  now = country.sun_arrives(crest) + ticks
  wisp = Wisp { kind, root: crest, from: now, until: now + 1 }
  in_sight([wisp], country, Wind.of(_ => 0), now).sum(puff => puff.density) / strand_count
}

test "the sun thins mist and leaves smoke alone" {
  expect [-10, 0, 10, 30, 40].map(ticks => density_after_sunrise(:mist, ticks))
    == [100, 100, 75, 25, 0]
  expect density_after_sunrise(:smoke, 40) == 100
}
