import ./game { dawn_of_round }
import ./land { Ridge }
import ./samples { dawn }

test "mist is about early on, and gone by 09:40" (seed: u32) {
  day = dawn(seed)
  expect day.air(60).mist.size > 100 and day.air(440).mist.is_empty()
}

test "a storm that has shown nothing yet starts no fire" {
  var rng = random.new(1)
  country = Land.new(edit rng)
  night = Storm.new(edit rng, 10)
  expect Morning.new(edit rng, country, night, 4, 0.25).fires.is_empty()
}

test "time stops at noon" {
  var day = dawn(1)
  for _ in 0..1000 { day.advance() }
  expect day.is_over() and clock.time_text(day.now) == "12:00"
}

// A morning with one fire, in plain sight on the nearest crest, which runs at 09:20.
pub fn one_fire() -> Morning {
  root = land.Spot { bearing: 120, depth: 7 }
  Morning {
    ..dawn(1),
    strikes: [Strike { spot: root, lingers: true }],
    fires: [Fire { root, wakes_at: 0, breath: 30, rest: 20, runs_at: 400 }],
  }
}

const on_the_fire = Target { bearing: 120, ridge: :cedar }

fn Morning.send_at(edit self, now: Tick, scout: Scout, target: Target) -> Finding {
  while @now < now { @advance() }
  @send(scout, target)
  @finding(@crew.trips.last() else panic("a scout has just left"))
}

test "a scout who comes in time puts the fire out, and its smoke stops" {
  var day = one_fire()
  expect day.send_at(339, :ada, on_the_fire) == :put_out(1)
  expect not day.air(398).smoke.is_empty()
  expect day.air(460).smoke.is_empty() and day.air(460).blazes.is_empty()
  expect day.send_at(339, :bo, on_the_fire) == :already_out
}

test "a scout who comes as the fire runs is too late" {
  var day = one_fire()
  expect day.send_at(340, :ada, on_the_fire) == :too_late
  expect day.air(399).blazes.is_empty() and not day.air(400).blazes.is_empty()
}

test "a scout on the wrong ridge finds nothing" {
  var day = one_fire()
  expect day.send_at(0, :ada, Target { ..on_the_fire, ridge: :tamarack }) == :nothing
  expect day.rescue(day.fires[0]) is none
}

test "sending a scout changes nothing in the air until they arrive" (seed: u32, now: Tick) {
  var day = dawn(seed)
  untouched = copy day
  root = day.fires[0].root
  _ = day.send_at(now, :ada, Target { bearing: root.bearing, ridge: root.ridge() })
  last_moment = min(day.crew.trips[0].arrives() - 1, noon)
  expect day.air(last_moment) == untouched.air(last_moment)
}

test "the morning's wind carries its mist, its smoke and a blaze the same way" {
  (speed, side) = each((20, 1), (-20, -1))
  day = one_fire()
  root = day.fires[0].root
  hollow = day.land.hollows().first_where(spot => spot.bearing > 100 and spot.ridge() is :cedar)
    else panic("every ridge has hollows")
  mist = Wisp { kind: :mist, root: hollow, from: 0, until: 30 }
  windy = Morning { ..day, wind: Wind.of(_ => speed), mist: [mist] }

  for (puffs, start) in [
    (windy.air(40).mist, hollow),
    (windy.air(40).smoke, root),
    (windy.air(440).blazes.filter(puff => puff.density < 90), root),
  ] {
    expect puffs.size >= 30 and puffs.all(puff => (puff.spot.bearing - start.bearing) * side >= 3)
  }
}

test "one search puts out every tree that it covers" {
  roots = [114, 126, 127].map(bearing => land.Spot { bearing, depth: 3 })
  var day = Morning {
    ..dawn(1),
    strikes: roots.map(spot => Strike { spot, lingers: true }),
    fires: roots.map(root => Fire { ..one_fire().fires[0], root }),
  }

  expect day.send_at(0, :ada, on_the_fire) == :put_out(2)
  expect day.fires.map(fire => day.smolders_until(fire)) == [60, 60, 400]
}

// These let the screen's tests set up a morning.
pub fn with_wind(day: Morning, wind: Wind) -> Morning { Morning { ..day, wind } }

pub fn with_fires(lit: [Fire]) -> Morning {
  Morning {
    ..dawn(1),
    strikes: lit.map(fire => Strike { spot: fire.root, lingers: true }),
    fires: copy lit,
  }
}

// Two mornings with the same strikes and the same wisps. Those from this hollow are smoke in the
// first, and mist in the second, which comes back as no real mist does so that the two match.
pub fn twins(day: Morning, root: land.Spot, wakes_at: Tick) -> (Morning, Morning) {
  fire = Fire { root, wakes_at, breath: 30, rest: 20, runs_at: 640 }
  struck = Morning { ..day, strikes: day.strikes + [Strike { spot: root, lingers: true }] }
  (
    Morning { ..struck, fires: day.fires + [fire] },
    Morning {
      ..struck,
      mist: day.mist + fire.smoke(640).map(wisp => Wisp { ..wisp, kind: :mist }),
    },
  )
}

// The same morning, but with each strike on another ridge, and with its fires at other strikes.
pub fn with_other_truth(day: Morning) -> Morning {
  strikes = day.strikes.map(strike => {
    Strike { ..strike, spot: land.Spot { ..strike.spot, depth: (strike.spot.depth + 8) % 32 } }
  })

  unlit =
    strikes.filter(strike => not day.fires.any(fire => fire.root.bearing == strike.spot.bearing))
  Morning { ..day, strikes, fires: unlit.map(strike => Fire { ..day.fires[0], root: strike.spot }) }
}

// The same morning with no mist, and with only these of its fires.
pub fn with_only(day: Morning, lit: [Fire]) -> Morning {
  Morning { ..day, mist: [], fires: copy lit }
}

// The hollows beside a strike that give off no mist.
fn Morning.dry_lures(self) -> List<land.Spot> {
  damp = Set.of(@mist.map(wisp => wisp.root))
  @land.hollows().filter(
    hollow => not damp.has(hollow)
      and @strikes.any(
        strike => strike.spot.depth == hollow.depth
          and (strike.spot.bearing - hollow.bearing).abs() <= 4
      )
  )
}

// Whether mist starts in the same place as this hollow, but after the sun has reached it.
fn Morning.has_late_mist_at(self, hollow: land.Spot) -> Bool {
  @mist.any(wisp => {
    wisp.root.ridge() == hollow.ridge()
      and (wisp.root.bearing - hollow.bearing).abs() <= 3
      and wisp.from > @land.sun_arrives(hollow)
  })
}

test "there's mist at every hollow beside a strike, so a wisp at a mark proves nothing" (
  seed: u32,
) {
  day = dawn(seed)
  expect day.dry_lures().all(hollow => day.has_late_mist_at(hollow))
}

test "a hollow beside a strike stays dry if the next strike's mist would come back to it" {
  day = dawn(16471)
  expect day.dry_lures() == [land.Spot { bearing: 164, depth: 29 }]
  expect day.has_late_mist_at(day.dry_lures()[0])
}

test "keeping mist from coming back leaves two thirds of it, early and late, and all over the view" {
  // These seeds draw this many wisps in all, before 06:30 and from 07:30 on.
  (round, total, early, late) = each((1, 2045, 932, 528), (4, 3074, 1417, 813))
  var mist = List<Wisp>()
  for seed in 0..20 {
    :morning(day) = dawn_of_round(u32(seed), round).phase else panic("it isn't morning")
    mist.extend(day.mist)
  }

  expect 3 * mist.size >= 2 * total
  expect 3 * mist.count(wisp => wisp.from < 60) >= 2 * early
  expect 3 * mist.count(wisp => wisp.from >= 180) >= 2 * late

  // Each quarter of each ridge has at least half of an even share.
  for ridge in Ridge.all {
    for quarter in 0..4 {
      there = mist.count(wisp => wisp.root.ridge() == ridge and wisp.root.bearing / 60 == quarter)
      expect 32 * there >= mist.size
    }
  }
}

test "fresh mist is still rising when the last tree starts to smoke" (seed: u32) {
  expect dawn(seed).mist.any(wisp => wisp.from >= 150)
}

test "the wind is felt, and shifts in the course of a morning" (seed: u32) {
  speeds = dawn(seed).wind.speeds
  expect (speeds.max() else 0) - (speeds.min() else 0) >= 30
}

data Order { wait: u8, scout: Scout, tree: u8 }

test "a report never changes once it's made, whoever is sent later" (
  seed: u32,
  orders: List<Order>,
) {
  var day = dawn(seed), told = Map<Trip, Finding>()
  for order in orders.first_items(20) {
    root = day.fires[order.tree % 2].root
    if day.crew.away_on(order.scout, day.now) is none {
      day.send(order.scout, Target { bearing: root.bearing, ridge: root.ridge() })
    }

    for _ in 0..order.wait / 2 {
      for trip in day.crew.trips {
        if day.report(trip) is some(found) { expect told.get_or_insert(trip, found) == found }
      }

      day.advance()
    }
  }
}
