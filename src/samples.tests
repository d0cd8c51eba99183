// Ridges and mornings for other tests to use.
import random
import ./land { Land }
import ./morning { Morning }
import ./storm { Storm }

pub fn land_from(seed: u32) -> Land {
  var rng = random.new(seed)
  Land.new(edit rng)
}

pub fn dawn(seed: u32) -> Morning {
  var rng = random.new(seed)
  country = Land.new(edit rng)
  var night = Storm.new(edit rng, 10)
  while not night.is_over() { night.advance() }
  Morning.new(edit rng, country, night, 4, 0.25)
}
