import random

test "a storm shows every strike for its whole length, and then ends" (
  seed: u32,
  count: StrikeCount,
) {
  var rng = random.new(seed)
  var storm = Storm.new(edit rng, count), shown = Map<Strike, Int>()
  while not storm.is_over() {
    storm.advance()
    if storm.flash() is some(flash) { shown.increment(flash.strike) }
    expect storm.beat < 1000
  }

  expect storm.log.size == count and shown.keys() == storm.log
  for strike, beats in shown {
    expect beats == if strike.lingers { 14 } else { 6 }
  }
}

test "no strike is on a crest, or so near another that their marks could meet" (
  seed: u32,
  count: StrikeCount,
) {
  var rng = random.new(seed)
  spots = Storm.new(edit rng, count).coming
    .map(((_, strike)) => strike.spot)
    .sorted_by(spot => spot.bearing)
  expect spots.all(spot => 1 <= spot.depth % 8 <= 5)
  for index in 1..spots.size { expect spots[index].bearing - spots[index - 1].bearing >= 9 }
}
