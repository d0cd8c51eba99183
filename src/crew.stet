// The scouts, and the trips that they're sent on.
import ./clock { Tick, ticks_per_minute }
import ./land { Bearing, Ridge, Spot }

pub table Scout | title: Str {
  ada           | "Ada"
  bo            | "Bo"
  cruz          | "Cruz"
}

// A scout searches one ridge, valley and all, for this many bearings to either side.
pub const search_width = 6

// The ticks that a scout spends there, with something to put out and with nothing.
const long_stay = 70
const short_stay = 30

pub data Target { bearing: Bearing, ridge: Ridge }

pub fn Target.covers(self, spot: Spot) -> Bool {
  // That's three degrees to each side, from the valley in front of the ridge up to its crest.
  claim result == (-6 <= spot.bearing - @bearing <= 6 and 0 <= spot.depth - 8 * Int(@ridge) < 8)

  spot.ridge() == @ridge and (spot.bearing - @bearing).abs() <= search_width
}

// The ticks that it takes to get there, and again to get back.
pub table walk_time(ridge: Ridge) -> Int {
  :cedar    => 60
  :tamarack => 80
  :granite  => 100
  :divide   => 130
}

// `puts_out` is whether the scout will put out a tree. The lookout mustn't learn that until they
// arrive.
pub data Trip { scout: Scout, target: Target, leaves: Tick, puts_out: Bool }

pub fn Trip.arrives(self) -> Int { @leaves + walk_time(@target.ridge) }

pub fn Trip.turns_back(self) -> Int {
  claim result - @arrives() == (if @puts_out { 35 } else { 15 }) * ticks_per_minute

  @arrives() + if @puts_out { long_stay } else { short_stay }
}

pub fn Trip.returns(self) -> Int {
  claim @leaves < @arrives() < result and result - @arrives() > @arrives() - @leaves
  claim 75 * ticks_per_minute <= result - @leaves <= 165 * ticks_per_minute
  claim result - @turns_back() == @arrives() - @leaves

  @turns_back() + walk_time(@target.ridge)
}

pub proof fn saves_twenty_minutes(idle: Trip, busy: Trip) {
  require idle.target.ridge == busy.target.ridge and busy.puts_out and not idle.puts_out

  claim idle.returns() - idle.leaves == busy.returns() - busy.leaves - 20 * ticks_per_minute
}

// When the lookout is told to expect the scout. Until they arrive, that allows for a fire.
pub fn Trip.due_back(self, now: Tick) -> Int {
  // It's never too early, and it's exact once the scout has reported.
  claim result >= @returns()
  claim if now >= @arrives() { result == @returns() }

  if now < @arrives() { Trip { ..self, puts_out: true }.returns() } else { @returns() }
}

// Until a scout arrives, their time says nothing of what they'll find.
pub proof fn due_back_gives_nothing_away(one: Trip, other: Trip, now: Tick) {
  require one.target.ridge == other.target.ridge and one.leaves == other.leaves
  require now < one.arrives()

  claim one.due_back(now) == other.due_back(now)
}

pub type Crew { pub readonly trips: List<Trip> = [] }
  // No scout leaves again before returning.
  claim every later in 0..@trips.size {
    every earlier in 0..later {
      @trips[earlier].scout != @trips[later].scout
        or @trips[earlier].returns() <= @trips[later].leaves
    }
  }

pub fn Crew.new() -> Crew { Crew {} }

pub spec fn Crew.is_back(self, scout: Scout, now: Tick) -> Bool {
  every trip in @trips { trip.scout != scout or trip.returns() <= now }
}

// The trip that this scout hasn't yet returned from.
pub fn Crew.away_on(self, scout: Scout, now: Tick) -> Trip? {
  claim (result is none) == @is_back(scout, now)

  @trips.first_where(trip => trip.scout == scout and now < trip.returns())
}

pub data StillOut { trip: Trip }

pub fn Crew.send(edit self, scout: Scout, target: Target, now: Tick, puts_out: Bool) {
  // A scout who is back can always be sent, and a refusal changes nothing.
  claim succeeds == every trip in old @trips { trip.scout != scout or trip.returns() <= now }
  claim if succeeds {
    @trips == old @trips + [Trip { scout, target, leaves: now, puts_out }]
  }

  claim if fails { @trips == old @trips }

  if @away_on(scout, now) is some(trip) { fail StillOut { trip } }
  @trips.push(Trip { scout, target, leaves: now, puts_out })
}
