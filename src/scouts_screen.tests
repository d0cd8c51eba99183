// Rules 4, 6 and 13 on the screen: the keys, the sight, and what the scouts' lines say.
import ./clock { Tick, noon, time_text }
import ./crew { Scout }
import ./fires { Fire }
import ./game { wake_to }
import ./land { Ridge, Spot }
import ./morning { Morning, one_fire, with_fires }
import ./players { arrows_to, at_dawn, down }
import ./screens { Window }

type Order = send(Scout) | send_anyone | aim(Ridge) | wait(u8) | wait_for_next(Early)
type Early = Int where 0 <= it <= 1

// The ticks of the walk to each ridge, and of a whole trip that puts out a tree and one that
// doesn't, as README.md gives them.
const walk_ticks = [60, 80, 100, 130]
const trip_ticks = [190, 230, 270, 330]
const short_trip_ticks = [150, 190, 230, 290]

// When the tree at 270° on each ridge runs, if there is one.
type Trees = [Late?; 4]
type Late = Int where 400 <= it <= 640

fn morning_with(trees: Trees) -> Morning {
  with_fires(Ridge.all.filter_map(ridge => trees[Int(ridge)].map(runs_at => Fire {
    root: Spot { bearing: 120, depth: 8 * Int(ridge) + 3 },
    wakes_at: 0,
    breath: 30,
    rest: 20,
    runs_at,
  })))
}

// A scout's latest trip. `latest` is when they'd be back after putting out a tree.
data Errand { arrives: Int = 0, back: Int = 0, latest: Int = 0 }

fn Errand.due(self, now: Int) -> Int {
  if now < @arrives { @latest } else { @back }
}

fn Errand.due_text(self, now: Int) -> Text { time_text(@due(now).round_up(2)) }

// The time that follows these words, if the line has them.
fn time_after(line: Str, words: Str) -> Text? {
  line.cut_text(words).1.map(rest => "{rest.first_bytes(5)}")
}

test "the keys send just the scouts who are back, and the screen says who they are" (
  trees: Trees,
  orders: List<Order>,
) {
  var player = at_dawn(1, Window.smallest.size), now = 0, ridge = Ridge.tamarack
  var errands = [Errand {}; 3], sent = List<(Scout, Ridge, Tick)>(), smoldering = trees
  wake_to(edit player.game, morning_with(trees))
  for order in orders.first_items(20) {
    var chosen: Scout? = none, ticks = 0
    match order {
      :send(scout) => {
        _ = player.press("{Int(scout) + 1}")
        chosen = scout
      }
      :send_anyone => {
        _ = player.press("\r")
        chosen = Scout.all.min_by(scout => max(errands[Int(scout)].due(now), now))
      }
      :aim(next) => {
        _ = player.press(arrows_to(next))
        ridge = next
      }
      :wait(count) => ticks = count
      :wait_for_next(early) => ticks =
        (errands.map(errand => errand.back).filter(at => at > now).min() else now + 1) - now - early
    }

    if chosen is some(scout) and errands[Int(scout)].back <= now {
      arrives = now + walk_ticks[Int(ridge)]
      is_in_time = smoldering[Int(ridge)].take() is some(runs_at) and arrives < runs_at
      length = (if is_in_time { trip_ticks } else { short_trip_ticks })[Int(ridge)]
      errands[Int(scout)] = Errand {
        arrives,
        back: now + length,
        latest: now + trip_ticks[Int(ridge)],
      }

      sent.push((scout, ridge, now))
    } else if chosen is some(scout) {
      errand = errands[Int(scout)]
      words = if now < errand.arrives { "is out, and back by" } else { "isn't back until" }
      expect player.screen().below[1] == " {scout.title} {words} {errand.due_text(now)}."
    }

    ticks = min(ticks, noon - 1 - now)
    _ = player.skip(ticks)
    now += ticks
    expect player.morning().crew.trips.map(trip => (trip.scout, trip.target.ridge, trip.leaves))
      == sent

    lines = player.screen().below
    expect lines[1].contains("isn't back until")
      or lines[1].contains("is out, and back by")
      or lines[1].ends_with("{ridge.title}, a {[30, 40, 50, 65][Int(ridge)]} minute walk")
    for scout in Scout.all {
      errand = errands[Int(scout)]
      status = if errand.back <= now { "ready" } else { "back {errand.due_text(now)}" }
      expect lines[2 + Int(scout)].starts_with(
        " {Int(scout) + 1} {scout.title.pad_end(5)} {status}"
      )
    }

    // Nobody is kept waiting for a time that the clock already shows.
    for line in lines {
      for words in [" until ", "  back ", " by "] {
        if time_after(line, words) is some(time) { expect time > time_text(now) }
      }
    }
  }
}

// Even the longest trip that leaves by then is over before noon.
type Departure = Int where 0 <= it <= 380

test "whatever a refusal says of a scout's return comes true" (
  runs_at: Late,
  ridge: Ridge,
  leaves: Departure,
) {
  var player = at_dawn(1, Window.smallest.size), refusals = List<Text>()
  wake_to(edit player.game, morning_with([each(none, some(runs_at)); 4]))
  _ = player.skip(leaves)
  _ = player.press(arrows_to(ridge) + "1")
  trip = player.morning().crew.trips[0]
  for at in [leaves, trip.arrives() - 1, trip.arrives(), trip.turns_back(), trip.returns() - 1] {
    _ = player.skip(at - player.morning().now)
    _ = player.press("1")
    refusals.push(player.screen().below[1])
  }

  // Times are given in whole minutes, rounded up.
  expect player.skip(1).contains("Ada   ready")
  back = time_text(player.morning().now.round_up(2))
  for refusal in refusals {
    if time_after(refusal, " until ") is some(time) {
      expect back == time
    } else {
      expect time_after(refusal, " by ") is some(time) and back <= time
    }
  }
}

test "a scout who found the tree already out isn't ready a tick early" {
  var player = at_dawn(1, Window.smallest.size)
  wake_to(edit player.game, morning_with([none, 400, none, none]))
  _ = player.press("\r\r")
  expect player.skip(189).contains("Bo    back 07:35  Already out")
  expect player.skip(1).contains("Bo    ready       Already out")
}

test "a scout who left on the half minute is there, and back, by the times that the screen gave" {
  (tree, ticks, time, due) = each((some(400), 229, "07:55", "07:56"), (none, 189, "07:35", "07:36"))
  var player = at_dawn(1)
  wake_to(edit player.game, morning_with([none, tree, none, none]))
  _ = player.skip(1)
  expect player.press("2").contains("Bo    back 07:56  Due at 270° on Tamarack Ridge by 06:41")
  _ = player.skip(ticks)
  screen = player.press("2")
  expect screen.contains(time) and screen.contains("Bo isn't back until {due}.")
  expect player.skip(1).contains("Bo    ready")
}

test "the brackets and the scout's initial stand at the ground that's searched" (
  seed: u32,
  window: Window,
) {
  var player = at_dawn(seed, window.size)
  day = player.morning()
  root = day.fires[0].root
  player.aim_at(root.bearing, root.ridge())
  _ = player.press("3")
  screen = player.screen()
  (left, right) = (screen.column(root.bearing - 7), screen.column(root.bearing + 7))
  [(initial, row)] = screen.find("ABC") else panic("there isn't one initial")
  expect initial == min(left + 1, screen.column(root.bearing) - 1)
  expect screen.find("[C").first() == (left, row) and screen.find("]") == [(right, row)]

  // That's between this ridge's crest and the one in front.
  expect row >= screen.crest_row(day.land, root.bearing, root.ridge())
  if Ridge.all.get(Int(root.ridge()) - 1) is some(in_front) {
    expect row <= screen.crest_row(day.land, root.bearing, in_front)
  }

  _ = player.skip(trip_ticks[Int(root.ridge())])
  expect player.screen().find("ABC").is_empty()
  expect player.screen().below[4].contains("Put out")
}

test "a scout's report tells what they came upon" {
  (columns, leaves, keys, report) = each(
    (80, 339, "", "Put out a smoldering tree at 270° on Cedar Ridge!"),
    (80, 340, "", "Too late. It's in the treetops at 270° on Cedar Ridge"),
    (80, 0, "2", "Cold ashes, already put out, at 270° on Cedar Ridge"),
    (80, 0, "lll", "Only wet trees at 274° on Cedar Ridge"),
    (60, 339, "", "Put out 1 at 270° on Cedar Ridge!"),
    (60, 340, "", "Too late at 270° on Cedar Ridge"),
    (60, 0, "2", "Already out at 270° on Cedar Ridge"),
    (60, 0, "k", "No fire at 270° on Tamarack Ridge"),
  )

  var player = at_dawn(1, (columns, 24))
  wake_to(edit player.game, one_fire())
  _ = player.skip(leaves)
  _ = player.press(down + keys + "1")
  _ = player.skip(crew.walk_time(player.game.sight.ridge) - 1)
  expect player.screen().below[2].contains("Due at")
  _ = player.skip(1)
  expect player.screen().below[2].ends_with(report)
}
