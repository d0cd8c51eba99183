import ./samples { dawn }

test "mist is about early on, and gone by 09:40" (seed: u32) {
  day = dawn(seed)
  expect day.air(60).mist.size > 100 and day.air(440).mist.is_empty()
}

test "a storm that has shown nothing yet starts no fire" {
  var rng = random.new(1)
  country = Land.new(edit rng)
  night = Storm.new(edit rng, 10)
  expect Morning.new(edit rng, country, night, 4, 0.25).fires.is_empty()
}

test "time stops at noon" {
  var day = dawn(1)
  for _ in 0..1000 { day.advance() }
  expect day.is_over() and clock.time_text(day.now) == "12:00"
}
