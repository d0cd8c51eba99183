import random

fn land_from(seed: u32) -> Land {
  var rng = random.new(seed)
  Land.new(edit rng)
}

test "a rising look meets each ridge in turn, and then the sky" (seed: u32, bearing: Bearing) {
  land = land_from(seed)
  var met = List<Ridge?>()
  for slope in -180..=110 { met.push(land.ground_seen(bearing, F64(slope))?.ridge()) }
  met.dedup()
  expect met == [some(Ridge.cedar), :tamarack, :granite, :divide, none]
}
