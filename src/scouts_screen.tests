// Rules 4 and 13 on the screen: who can be sent, how long they're gone, and what the lookout is
// told of their return.
import ./clock { Tick, noon, time_text }
import ./crew { Scout }
import ./fires { Fire }
import ./game { wake_to }
import ./land { Ridge, Spot }
import ./morning { Morning, with_fires }
import ./players { Player, arrows_to, at_dawn, up }
import ./screens { Window }

type Order = send(Scout) | send_anyone | aim(Ridge) | wait(u8) | wait_for_next(Early)
type Early = Int where 0 <= it <= 1

// The ticks of the walk to each ridge, and of a whole trip that puts out a tree and one that
// doesn't, as README.md gives them.
const walk_ticks = [60, 80, 100, 130]
pub const trip_ticks = [190, 230, 270, 330]
const short_trip_ticks = [150, 190, 230, 290]

// When the tree at 270° on each ridge runs, if there is one.
type Trees = [Late?; 4]
type Late = Int where 400 <= it <= 640

fn morning_with(trees: Trees) -> Morning {
  with_fires(Ridge.all.filter_map(ridge => trees[Int(ridge)].map(runs_at => Fire {
    root: Spot { bearing: 120, depth: 8 * Int(ridge) + 3 },
    wakes_at: 0,
    breath: 30,
    rest: 20,
    runs_at,
  })))
}

// A scout's latest trip. `latest` is when they'd be back after putting out a tree.
data Errand { arrives: Int = 0, back: Int = 0, latest: Int = 0 }

fn Errand.due(self, now: Int) -> Int {
  if now < @arrives { @latest } else { @back }
}

fn Errand.due_text(self, now: Int) -> Text { time_text(@due(now).round_up(2)) }

// The time that follows these words, if the line has them.
fn time_after(line: Str, words: Str) -> Text? {
  line.cut_text(words).1.map(rest => "{rest.first_bytes(5)}")
}

fn tick(hour: Int, minute: Int) -> Int { 120 * (hour - 6) + 2 * minute }

fn Player.skip_to(edit self, hour: Int, minute: Int) -> Text {
  @skip(tick(hour, minute) - @morning().now)
}

fn Player.shows_initial(edit self, initial: Str) -> Bool { not @screen().find(initial).is_empty() }

// Who can be sent, and the refusals of those who can't.

test "the keys send just the scouts who are back, and the screen says who they are" (
  trees: Trees,
  orders: List<Order>,
) {
  var player = at_dawn(1, Window.smallest.size), now = 0, ridge = Ridge.tamarack
  var errands = [Errand {}; 3], sent = List<(Scout, Ridge, Tick)>(), smoldering = trees
  wake_to(edit player.game, morning_with(trees))
  for order in orders.first_items(20) {
    var chosen: Scout? = none, ticks = 0
    match order {
      :send(scout) => {
        _ = player.press("{Int(scout) + 1}")
        chosen = scout
      }
      :send_anyone => {
        _ = player.press("\r")
        chosen = Scout.all.min_by(scout => max(errands[Int(scout)].due(now), now))
      }
      :aim(next) => {
        _ = player.press(arrows_to(next))
        ridge = next
      }
      :wait(count) => ticks = count
      :wait_for_next(early) => ticks =
        (errands.map(errand => errand.back).filter(at => at > now).min() else now + 1) - now - early
    }

    if chosen is some(scout) and errands[Int(scout)].back <= now {
      arrives = now + walk_ticks[Int(ridge)]
      is_in_time = smoldering[Int(ridge)].take() is some(runs_at) and arrives < runs_at
      length = (if is_in_time { trip_ticks } else { short_trip_ticks })[Int(ridge)]
      errands[Int(scout)] = Errand {
        arrives,
        back: now + length,
        latest: now + trip_ticks[Int(ridge)],
      }

      sent.push((scout, ridge, now))
    } else if chosen is some(scout) {
      errand = errands[Int(scout)]
      words = if now < errand.arrives { "is out, and back by" } else { "isn't back until" }
      expect player.screen().below[1] == " {scout.title} {words} {errand.due_text(now)}."
    }

    ticks = min(ticks, noon - 1 - now)
    _ = player.skip(ticks)
    now += ticks
    expect player.morning().crew.trips.map(trip => (trip.scout, trip.target.ridge, trip.leaves))
      == sent

    lines = player.screen().below
    expect lines[1].contains("isn't back until")
      or lines[1].contains("is out, and back by")
      or lines[1].ends_with("{ridge.title}, a {[30, 40, 50, 65][Int(ridge)]} minute walk")
    for scout in Scout.all {
      errand = errands[Int(scout)]
      status = if errand.back <= now { "ready" } else { "back {errand.due_text(now)}" }
      expect lines[2 + Int(scout)].starts_with(
        " {Int(scout) + 1} {scout.title.pad_end(5)} {status}"
      )
    }

    // Nobody is kept waiting for a time that the clock already shows.
    for line in lines {
      for words in [" until ", "  back ", " by "] {
        if time_after(line, words) is some(time) { expect time > time_text(now) }
      }
    }
  }
}

test "a scout who is out refuses, until the time that the screen gave" {
  var player = at_dawn(1)
  expect player.press("2").contains("Bo    back 07:55  Due at 270° on Tamarack Ridge by 06:40")
  expect player.press("2").contains("Bo is out, and back by 07:55.")
  expect player.press(up + "\r\r\r").contains("Bo is out, and back by 07:55.")
  expect player.morning().crew.trips.map(trip => trip.scout) == [Scout.bo, :ada, :cruz]

  // Bo finds no fire, and so turns for home early.
  expect player.skip(189).contains("Bo isn't back until 07:35.")
  expect player.skip(1).contains("Bo    ready")
  expect player.press("\r").contains("Bo    back 09:50")
}

test "until a scout arrives, their refusal promises only the latest that they'll be back" {
  (degrees, due) = each((271, "07:35"), (277, "07:55"))
  var player = at_dawn(9)
  player.send(:ada, degrees, 0, :tamarack)
  _ = player.skip_to(6, 39)
  expect player.press("1").contains(" Ada is out, and back by 07:55.")
  _ = player.skip_to(6, 40)
  expect player.press("1").contains(" Ada isn't back until {due}.")
}

// Even the longest trip that leaves by then is over before noon.
type Departure = Int where 0 <= it <= 380

test "whatever a refusal says of a scout's return comes true" (
  runs_at: Late,
  ridge: Ridge,
  leaves: Departure,
) {
  var player = at_dawn(1, Window.smallest.size), refusals = List<Text>()
  wake_to(edit player.game, morning_with([each(none, some(runs_at)); 4]))
  _ = player.skip(leaves)
  _ = player.press(arrows_to(ridge) + "1")
  trip = player.morning().crew.trips[0]
  for at in [leaves, trip.arrives() - 1, trip.arrives(), trip.turns_back(), trip.returns() - 1] {
    _ = player.skip(at - player.morning().now)
    _ = player.press("1")
    refusals.push(player.screen().below[1])
  }

  // Times are given in whole minutes, rounded up.
  expect player.skip(1).contains("Ada   ready")
  back = time_text(player.morning().now.round_up(2))
  for refusal in refusals {
    if time_after(refusal, " until ") is some(time) {
      expect back == time
    } else {
      expect time_after(refusal, " by ") is some(time) and back <= time
    }
  }
}

test "a note takes the place of a scout's refusal on the sight's line" {
  var player = at_dawn(9)
  expect player.press("\t11").contains("Ada is out, and back by")
  expect player.press("w").contains("wisp 06:00")
}

// How long a scout stays.

test "a scout who finds no fire turns for home after 15 minutes" {
  var player = at_dawn(9)
  player.send(:ada, 307, 0, :cedar)
  expect player.skip_to(6, 30).contains("Ada   back 07:15  Only wet trees")
  _ = player.skip_to(6, 44)
  expect player.shows_initial("A")
  _ = player.skip_to(6, 45)
  expect not player.shows_initial("A")
  _ = player.skip_to(7, 14)
  expect player.press("1").contains("Ada isn't back until 07:15.")
  expect player.skip_to(7, 15).contains("Ada   ready")
  expect player.press("1").contains("Due at 307° on Cedar Ridge by 07:45")
}

test "a scout who puts out a tree stays for 35 minutes" {
  var player = at_dawn(9)
  player.send(:bo, 277, 0, :tamarack)
  expect player.skip_to(6, 40).contains("Bo    back 07:55  Put out a smoldering tree")
  _ = player.skip_to(7, 14)
  expect player.shows_initial("B")
  _ = player.skip_to(7, 15)
  expect not player.shows_initial("B")
  _ = player.skip_to(7, 54)
  expect player.press("2").contains("Bo isn't back until 07:55.")
}

test "a scout who finds cold ashes may be back before the one who put the tree out" {
  var player = at_dawn(9)
  player.send(:bo, 277, 0, :tamarack)
  player.send(:ada, 217, 0, :divide)
  _ = player.skip_to(6, 10)
  player.send(:cruz, 277, 0, :tamarack)
  screen = player.skip_to(7, 10)
  expect screen.contains("Ada   back 08:25") and screen.contains("Bo    back 07:55")
  expect screen.contains("Cruz  back 07:45  Cold ashes")
  expect player.press("\r").contains("Cruz isn't back until 07:45.")
  _ = player.skip_to(7, 45)
  expect player.press("\r").contains("Cruz  back 09:40  Due at")
}

test "a scout who found the tree already out isn't ready a tick early" {
  var player = at_dawn(1, Window.smallest.size)
  wake_to(edit player.game, morning_with([none, 400, none, none]))
  _ = player.press("\r\r")
  expect player.skip(189).contains("Bo    back 07:35  Already out")
  expect player.skip(1).contains("Bo    ready       Already out")
}

test "a scout who is too late turns for home after 15 minutes, in the replay too" {
  var player = at_dawn(9)
  _ = player.skip_to(9, 0)
  player.send(:ada, 277, 0, :tamarack)
  expect player.skip_to(9, 40).contains("Ada   back 10:35  Too late")
  _ = player.skip_to(12, 0)
  expect player.skip(tick(9, 54)).contains("replay 09:54") and player.shows_initial("A")
  expect player.skip(2).contains("replay 09:55") and not player.shows_initial("A")
  expect player.read_trips().ends_with("too late: tree 1 ran at 09:24")
}

test "of two scouts who arrive together, only the one sent first stays" {
  var player = at_dawn(12)
  player.send(:bo, 307, 2, :cedar)
  _ = player.press("1")
  screen = player.skip_to(6, 30)
  expect screen.contains("Bo    back 07:35  Put out 2 smoldering trees")
  expect screen.contains("Ada   back 07:15  Cold ashes")
}

test "the time that's saved can catch a fire" {
  var player = at_dawn(9)
  player.send(:ada, 264, 0, :divide)
  expect player.skip_to(8, 25).contains("Ada   ready       Only wet trees")
  player.send(:ada, 246, 0, :divide)
  screen = player.skip(noon)
  expect screen.contains("1 of 3 caught")
  expect screen.lines().any(line => line.starts_with(" 2 ") and line.contains("Ada got it 09:30"))
}

// The times that are given are never too early, and give nothing away.

test "the end of a shorter trip is rounded up to the minute" {
  var player = at_dawn(9)
  _ = player.skip(1)
  player.send(:ada, 307, 0, :cedar)
  expect player.skip_to(6, 31).contains("Ada   back 07:16")
  _ = player.skip_to(7, 15)
  expect player.press("1").contains("Ada isn't back until 07:16.")
  _ = player.skip(1)
  expect player.press("1").contains("Due at 307° on Cedar Ridge by 07:46")
}

test "a scout who left on the half minute is there, and back, by the times that the screen gave" {
  (tree, ticks, time, due) = each((some(400), 229, "07:55", "07:56"), (none, 189, "07:35", "07:36"))
  var player = at_dawn(1)
  wake_to(edit player.game, morning_with([none, tree, none, none]))
  _ = player.skip(1)
  expect player.press("2").contains("Bo    back 07:56  Due at 270° on Tamarack Ridge by 06:41")
  _ = player.skip(ticks)
  screen = player.press("2")
  expect screen.contains(time) and screen.contains("Bo isn't back until {due}.")
  expect player.skip(1).contains("Bo    ready")
}

// Tamarack Ridge has a fire at 277°, and none at 307°.
test "until a scout arrives, their time doesn't give away whether there's a fire" {
  (degrees, due) = each((277, "07:55"), (307, "07:35"))
  var player = at_dawn(9)
  player.send(:ada, degrees, 0, :tamarack)
  for _ in 0..tick(6, 40) {
    screen = player.press("1")
    expect screen.contains("Ada   back 07:55") and screen.contains("Ada is out, and back by 07:55.")
    player.game.advance()
  }

  screen = player.look()
  expect screen.contains("Ada   back {due}") and screen.contains("Ada isn't back until {due}.")
}

test "Enter doesn't give away that a scout who is still walking will be back first" {
  var player = at_dawn(9)
  player.send(:ada, 277, 0, :tamarack)
  player.send(:bo, 217, 0, :divide)
  _ = player.skip_to(6, 30)
  player.send(:cruz, 307, 0, :cedar)
  expect player.skip(59).contains("Cruz  back 08:05")
  expect player.press("\r").contains("Ada isn't back until 07:55.")
  _ = player.skip(1)
  expect player.press("\r").contains("Cruz isn't back until 07:45.")
}
