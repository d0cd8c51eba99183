import random

test "a storm shows every strike for its whole length, and then ends" (
  seed: u32,
  count: StrikeCount,
) {
  var rng = random.new(seed)
  var storm = Storm.new(edit rng, count), shown = Map<Strike, Int>()
  while not storm.is_over() {
    storm.advance()
    if storm.flash() is some(flash) { shown.increment(flash.strike) }
    expect storm.beat < 1000
  }

  expect storm.log.size == count and shown.keys() == storm.log
  for strike, beats in shown {
    expect beats == if strike.lingers { 14 } else { 6 }
  }
}
