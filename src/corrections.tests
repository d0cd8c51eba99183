import ./crew { Scout, Target }
import ./fires { Fire }
import ./land { Spot }
import ./morning { Morning, with_fires }

// Trees and trips are crowded into fifteen degrees of two ridges, so that they often tie.
type Nearby = Int where 0 <= it <= 30
type Late = Int where 400 <= it <= 640
type Pause = Int where 0 <= it <= 240
data Tree { across: Nearby, is_far: Bool, runs_at: Late }
data Order { after: Pause, scout: Scout, across: Nearby, is_far: Bool }

// NOTES.md's list of corrections, tried in its order. Who got to a tree first is worked out afresh.
fn by_the_list(day: Morning, sent: Int) -> Outcome {
  arrivals =
    day.crew.trips.map(one => one.leaves + if one.target.ridge is :cedar { 60 } else { 80 })
  if arrivals[sent] > 720 { return :still_walking }
  var saved = List<Int>(), fits = List<(Miss, Int, Int)>()
  for index, fire in day.fires {
    gaps = day.crew.trips.map(one => (one.target.bearing - fire.root.bearing).abs())
    is_level = day.crew.trips.map(one => Int(one.target.ridge) == fire.root.depth / 8)
    var first: Int? = none, soonest: Int = fire.runs_at
    for other, arrival in arrivals {
      if is_level[other] and gaps[other] <= 6 and arrival < soonest {
        (first, soonest) = (other, arrival)
      }
    }

    gap = gaps[sent]
    is_searched = is_level[sent] and gap <= 6
    if first == sent { saved.push(index + 1) }
    if is_searched and first is none { fits.push((:too_late, gap, index + 1)) }
    if is_searched { fits.push((:already_out, gap, index + 1)) }
    if gap <= 6 { fits.push((:wrong_ridge, gap, index + 1)) }
    if is_level[sent] and gap <= 20 { fits.push((:wide, gap, index + 1)) }
  }

  if not saved.is_empty() { return :put_out(saved) }
  for how in [Miss.too_late, :already_out, :wrong_ridge, :wide] {
    for gap in 0..=20 {
      for tree in 1..=day.fires.size {
        if fits.has((how, gap, tree)) { return :missed(how, tree) }
      }
    }
  }

  :no_fire_near
}

test "each trip gets the first of the corrections that fits" (
  trees: List<Tree>,
  orders: List<Order>,
) {
  var day = with_fires(trees.first_items(5).map(tree => Fire {
    root: Spot { bearing: 100 + tree.across, depth: if tree.is_far { 11 } else { 3 } },
    wakes_at: 0,
    breath: 30,
    rest: 20,
    runs_at: tree.runs_at,
  }))

  for order in orders.first_items(20) {
    for _ in 0..order.after { day.advance() }
    if day.is_over() or day.crew.away_on(order.scout, day.now) is not none { continue }
    day.send(order.scout, Target {
      bearing: 100 + order.across,
      ridge: if order.is_far { :tamarack } else { :cedar },
    })
  }

  film = Replay.new(day)
  for index, trip in day.crew.trips { expect of_trip(film, trip) == by_the_list(day, index) }
}

test "a scout who arrives half a minute after noon is still walking" {
  (leaves, outcome) = each((660, Outcome.no_fire_near), (661, Outcome.still_walking))
  var day = with_fires([])
  for _ in 0..leaves { day.advance() }
  day.send(:ada, Target { bearing: 0, ridge: :cedar })
  expect of_trip(Replay.new(day), day.crew.trips[0]) == outcome
}
