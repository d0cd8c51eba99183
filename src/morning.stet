// The morning after one storm, from dawn until noon.
import random { Rng }
import ./clock { Tick, noon }
import ./crew { Crew, Scout, Target, Trip, walk_time }
import ./fires { Fire }
import ./land { Land }
import ./mist
import ./storm { Storm, Strike }
import ./wind { Wind }
import ./wisps { Puff, Wisp }

pub type Morning {
  pub readonly land: Land,
  pub readonly wind: Wind,
  // The strikes that the storm showed.
  pub readonly strikes: List<Strike>,
  pub readonly fires: List<Fire>,
  mist: List<Wisp>,
  pub readonly crew: Crew = Crew.new(),
  pub readonly now: Tick = 0,
}
  // Every fire begins at a strike that was shown.
  claim every fire in @fires {
    any strike in @strikes { strike.spot == fire.root }
  }

  claim every fire in @fires { fire.is_fair() }

  // Mist rises from the hollows of this land, and only smoke returns to one place.
  claim every wisp in @mist { wisp.kind is :mist and @land.is_hollow(wisp.root) }
  claim mist.never_comes_back(@mist)

  // The trips are in the order that they left.
  claim every trip in @crew.trips { trip.leaves <= @now }
  claim every later in 0..@crew.trips.size {
    every earlier in 0..later { @crew.trips[earlier].leaves <= @crew.trips[later].leaves }
  }

  // A scout stays longer just when they're the first to reach a tree before it runs.
  claim every index, trip in @crew.trips {
    trip.puts_out == any fire in @fires { is_first(@crew.trips, index, fire) }
  }

  claim every method { @follows(old self) }

spec fn is_in_time(trip: Trip, fire: Fire) -> Bool {
  trip.target.covers(fire.root) and trip.arrives() < fire.runs_at
}

spec fn is_first(trips: [Trip], index: Int, fire: Fire) -> Bool {
  0 <= index < trips.size
    and is_in_time(trips[index], fire)
    and every earlier in 0..index { not is_in_time(trips[earlier], fire) }
}

// Whether this is the same morning as `earlier`, with only more time gone and more scouts sent.
pub spec fn Morning.follows(self, earlier: Morning) -> Bool {
  @land == earlier.land
    and @wind == earlier.wind
    and @strikes == earlier.strikes
    and @fires == earlier.fires
    and @mist == earlier.mist
    and @now >= earlier.now
    and earlier.crew.trips.is_prefix_of(@crew.trips)
}

// `dampness` is the part of the hollows that give off mist.
pub fn Morning.new(
  edit rng: Rng,
  take land: Land,
  storm: Storm,
  count: Size,
  dampness: F64,
) -> Morning {
  claim result.land == old land and result.strikes == storm.log
  claim result.now == 0 and result.crew.trips.is_empty()

  wind = Wind.new(edit rng)
  lit = fires.kindle(edit rng, storm.log, count)

  // Mist beside the strikes keeps a mark in the log from giving the answer away.
  gathered = mist.gather(edit rng, land, dampness, storm.log.map(strike => strike.spot))
  Morning { land, wind, strikes: storm.log, fires: lit, mist: gathered }
}

pub fn Morning.advance(edit self) {
  claim @now == min(old @now + 1, noon) and @crew == old @crew

  if @now < noon { @now += 1 }
}

pub fn Morning.is_over(self) -> Bool { @now == noon }

pub fn Morning.send(edit self, scout: Scout, target: Target) {
  claim succeeds == every trip in old @crew.trips { trip.scout != scout or trip.returns() <= @now }
  claim if succeeds {
    @crew.trips
      == old @crew.trips
        + [Trip { scout, target, leaves: @now, puts_out: (old self).can_put_out(target) }]
  }

  claim if fails { self == old self }

  @crew.send(scout, target, @now, @can_put_out(target))
}

// Whether a scout who leaves now will put out a tree there. That's already settled, since everyone
// takes as long to walk to it, and so nobody who leaves later can get there first.
pub fn Morning.can_put_out(self, target: Target) -> Bool {
  arrives = @now + walk_time(target.ridge)
  @fires.any(fire => target.covers(fire.root) and arrives < fire.runs_at and @rescue(fire) is none)
}

// Returns the trip that puts this fire out, of those that have left so far.
pub fn Morning.rescue(self, fire: Fire) -> Trip? {
  claim (result is not none) == any trip in @crew.trips {
    trip.target.covers(fire.root) and trip.arrives() < fire.runs_at
  }

  claim if result is some(first) {
    @crew.trips.has(first)
      and first.target.covers(fire.root)
      and first.arrives() < fire.runs_at
      and every trip in @crew.trips {
        if trip.target.covers(fire.root) { first.arrives() <= trip.arrives() }
      }
  }

  claim every index, trip in @crew.trips { (result == trip) == is_first(@crew.trips, index, fire) }

  first =
    try @crew.trips.filter(trip => trip.target.covers(fire.root)).min_by(trip => trip.arrives())
  if first.arrives() < fire.runs_at { first } else { none }
}

// When the tree stops smoldering, one way or the other.
pub fn Morning.smolders_until(self, fire: Fire) -> Tick {
  claim result <= fire.runs_at
  claim every trip in @crew.trips {
    if trip.target.covers(fire.root) { result <= trip.arrives() }
  }

  claim result == fire.runs_at
    or any trip in @crew.trips { trip.target.covers(fire.root) and trip.arrives() == result }

  if @rescue(fire) is some(trip) { trip.arrives() } else { fire.runs_at }
}

pub type Finding = put_out(Size) | too_late | already_out | nothing

// What a scout comes upon at the end of this trip.
pub fn Morning.finding(self, trip: Trip) -> Finding {
  claim (result is :nothing) == every fire in @fires { not trip.target.covers(fire.root) }
  claim (result is :put_out(_)) == any fire in @fires { @rescue(fire) == trip }
  claim if @crew.trips.has(trip) { (result is :put_out(_)) == trip.puts_out }
  claim if result is :already_out {
    every fire in @fires {
      if trip.target.covers(fire.root) { @rescue(fire) is not none }
    }
  }

  claim if result is :too_late {
    any fire in @fires { trip.target.covers(fire.root) and @rescue(fire) is none }
  }

  there = @fires.filter(fire => trip.target.covers(fire.root))
  put_out = there.count(fire => @rescue(fire) == trip)
  if put_out > 0 { return :put_out(put_out) }
  if there.any(fire => @rescue(fire) is none) { return :too_late }
  if there.is_empty() { :nothing } else { :already_out }
}

// What the lookout has been told of a trip. A scout has nothing to tell until they get there.
pub fn Morning.report(self, trip: Trip) -> Finding? {
  claim (result is none) == (@now < trip.arrives())
  claim if result is some(found) { found == @finding(trip) }

  // No report foretells anything. The fire has already run, or another scout has already been
  // there.
  claim if @crew.trips.has(trip) and result is some(:too_late) {
    any fire in @fires { trip.target.covers(fire.root) and fire.runs_at <= @now }
  }

  claim if @crew.trips.has(trip) and result is some(:already_out) {
    every fire in @fires {
      if trip.target.covers(fire.root) { @rescue(fire) is some(other) and other.arrives() <= @now }
    }
  }

  if @now < trip.arrives() { none } else { @finding(trip) }
}

// This tree's pale smoke, as far as it's in sight. The morning's air and the replay both use this.
pub fn Morning.smoke_from(self, fire: Fire, at: Tick) -> List<Puff> {
  claim every puff in result { @land.can_see(puff.spot, puff.height) }
  claim every puff in result {
    any born in fire.wakes_at..@smolders_until(fire) { puff.left(fire.root, born, @wind, at) }
  }

  claim every wisp in fire.smoke(@smolders_until(fire)) { wisp.is_all_in(result, @land, @wind, at) }

  wisps.in_sight(fire.smoke(@smolders_until(fire)), @land, @wind, at)
}

// The same for its black smoke, of which there's none if it's put out.
pub fn Morning.blaze_from(self, fire: Fire, at: Tick) -> List<Puff> {
  claim every puff in result { @land.can_see(puff.spot, puff.height) }
  claim every puff in result {
    @rescue(fire) is none
      and any born in fire.runs_at..noon { puff.left(fire.root, born, @wind, at) }
  }

  claim if @rescue(fire) is none { fire.blaze().is_all_in(result, @land, @wind, at) }

  if @rescue(fire) is none { wisps.in_sight([fire.blaze()], @land, @wind, at) } else { [] }
}

// Whether any of this tree's smoke is in sight, pale or black.
pub fn Morning.shows_smoke(self, fire: Fire, at: Tick) -> Bool {
  claim result == (@smoke_from(fire, at).size + @blaze_from(fire, at).size > 0)

  not (@smoke_from(fire, at).is_empty() and @blaze_from(fire, at).is_empty())
}

// All that the lookout can see in the air at one time.
pub data Air { mist: List<Puff>, smoke: List<Puff>, blazes: List<Puff> }

pub fn Morning.air(self, at: Tick) -> Air {
  claim every puff in result.mist { @land.can_see(puff.spot, puff.height) }
  claim every puff in result.smoke { @land.can_see(puff.spot, puff.height) }
  claim every puff in result.blazes { @land.can_see(puff.spot, puff.height) }

  // All of it is on the morning's one wind. Mist comes from hollows, and smoke from fires.
  claim every puff in result.mist {
    any wisp in @mist { puff.is_from(wisp, @land, @wind, at) }
  }

  claim every puff in result.smoke {
    any fire in @fires {
      any born in fire.wakes_at..@smolders_until(fire) { puff.left(fire.root, born, @wind, at) }
    }
  }

  claim every puff in result.blazes {
    any fire in @fires {
      @rescue(fire) is none
        and any born in fire.runs_at..noon { puff.left(fire.root, born, @wind, at) }
    }
  }

  // None of it is left out.
  claim every wisp in @mist { wisp.is_all_in(result.mist, @land, @wind, at) }
  claim result.smoke == @fires.flat_map(fire => @smoke_from(fire, at))
  claim result.blazes == @fires.flat_map(fire => @blaze_from(fire, at))
  claim every fire in @fires {
    if @rescue(fire) is none { fire.blaze().is_all_in(result.blazes, @land, @wind, at) }
  }

  // The replay counts a tree as showing whenever there's smoke of any color here, and only then.
  claim (result.smoke.size + result.blazes.size > 0)
    == any fire in @fires { @shows_smoke(fire, at) }

  Air {
    mist: wisps.in_sight(@mist, @land, @wind, at),
    smoke: @fires.flat_map(fire => @smoke_from(fire, at)),
    blazes: @fires.flat_map(fire => @blaze_from(fire, at)),
  }
}
