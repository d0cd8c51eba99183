import ./land { Spot }

fn Game.morning(self) -> Morning {
  :morning(day) = @phase else panic("it isn't morning")
  day
}

// Lets the storm pass without drawing it, and asks for the morning.
pub fn skip_night(edit season: Game) {
  while season.phase is :night(_, night) and not night.is_over() { season.advance() }
  season.begin_morning()
}

// Nobody is sent in the rounds before it.
pub fn dusk_of_round(seed: u32, round: Int) -> Game {
  var season = Game.new(seed)
  while season.round < round {
    skip_night(edit season)
    for _ in 0..noon { season.advance() }
    season.next_round()
  }

  season
}

pub fn dawn_of_round(seed: u32, round: Int) -> Game {
  var season = dusk_of_round(seed, round)
  skip_night(edit season)
  season
}

test "every fire begins where a bolt was on the screen that same night" (seed: u32) {
  var season = Game.new(seed)
  for _ in 0..2 {
    var flashed = Set<Spot>()
    while season.phase is :night(_, night) and not night.is_over() {
      if night.flash() is some(flash) { flashed.add(flash.strike.spot) }
      season.advance()
    }

    season.begin_morning()
    lit = season.morning().fires
    expect lit.size >= 2 and lit.all(fire => flashed.has(fire.root))
    for _ in 0..noon { season.advance() }
    season.next_round()
  }
}

test "the morning and its replay are on the ridges that the storm struck" (seed: u32) {
  var season = Game.new(seed)
  :night(struck, _) = copy season.phase else panic("a round opens at night")
  skip_night(edit season)
  expect season.morning().land == struck

  for _ in 0..noon { season.advance() }
  expect season.phase is :replay(film) and film.morning.land == struck

  season.next_round()
  expect season.phase is :night(next, _) and next != struck
}

test "a seed gives the same storms, however they're played" {
  var busy = dawn_of_round(7, 1)
  busy.send_anyone()
  for _ in 0..noon { busy.advance() }
  busy.next_round()

  // That's ten minutes, of which the storm takes less than one.
  for _ in 0..6000 { busy.advance() }
  busy.begin_morning()
  expect busy.morning() == dawn_of_round(7, 2).morning()
  expect busy.morning().fires != dawn_of_round(8, 2).morning().fires
}

// A watcher sends a scout half an hour after a tree's smoke shows. A waiter does so only once the
// mist has gone. A guesser goes down the log from dawn, bolts that lingered first.
type Style = watcher | waiter | guesser

// The places to search, in order, each with the earliest time to send someone.
fn plan(day: Morning, style: Style) -> List<(Int, Spot)> {
  if style is :guesser {
    return day.strikes.sorted_by(strike => not strike.lingers).map(strike => (0, strike.spot))
  }

  earliest = if style is :waiter { 380 } else { 0 }
  Replay.new(day).stories
    .filter_map(story => story.first_seen.map(at => (max(at + 60, earliest), story.fire.root)))
    .sorted_by(((at, _)) => at)
}

fn percent_caught(round: Int, style: Style) -> Int {
  var caught = 0, lit = 0
  for seed in 0..30 {
    var season = dawn_of_round(u32(seed), round)
    var day = season.morning()
    for (at, spot) in plan(day, style) {
      while not day.is_over() {
        ready = Scout.all.first_where(scout => day.crew.away_on(scout, day.now) is none)
        if day.now >= at and ready is some(scout) {
          day.send(scout, Target { bearing: spot.bearing, ridge: spot.ridge() })
          break
        }

        day.advance()
      }
    }

    caught += day.fires.count(fire => day.rescue(fire) is not none)
    lit += day.fires.size
  }

  100 * caught / lit
}

test "watching closely beats both guessing and waiting for the mist to clear" {
  round = each(1, 4)
  watching = percent_caught(round, :watcher)
  expect watching >= 80
  expect percent_caught(round, :guesser) <= watching - 15
  expect percent_caught(round, :waiter) <= watching - 15
}

// This lets the screen's tests play a morning of their own.
pub fn wake_to(edit season: Game, take day: Morning) { season.begin(:morning(day)) }
