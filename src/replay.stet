// What really happened that morning, as it's pieced together days later.
import ./clock { Tick, noon, ticks_per_minute }
import ./crew { Trip }
import ./fires { Fire }
import ./morning { Morning }

// One smoldering tree. `first_seen` is none if none of its smoke came into sight, pale or black.
pub data Story { fire: Fire, first_seen: Tick?, rescue: Trip? }

pub type Replay {
  pub readonly morning: Morning,
  pub readonly stories: List<Story>,
  pub readonly at: Tick = 0,
}
  // No tree is left out.
  claim @stories.size == @morning.fires.size
  claim every index in 0..@stories.size { @stories[index].fire == @morning.fires[index] }

  // Each has its true first sighting and its true ending.
  claim every story in @stories {
    story.first_seen == first_seen(@morning, story.fire)
      and story.rescue == @morning.rescue(story.fire)
  }

  // Watching it changes nothing that happened.
  claim every method { @morning == old @morning }

pub fn Replay.new(take morning: Morning) -> Replay {
  claim identical(result.morning, old morning)

  stories = morning.fires.map(fire => {
    Story { fire, first_seen: first_seen(morning, fire), rescue: morning.rescue(fire) }
  })

  Replay { morning, stories }
}

fn first_seen(morning: Morning, fire: Fire) -> Tick? {
  claim if result is some(first) {
    morning.shows_smoke(fire, first) and every at in 0..first { not morning.shows_smoke(fire, at) }
  }

  claim if result is none {
    every at in 0..=noon { not morning.shows_smoke(fire, at) }
  }

  for at in 0..noon + 1 {
    if morning.shows_smoke(fire, at) { return at }
  }

  none
}

pub fn Replay.caught(self) -> Size {
  claim result == @morning.fires.count(fire => @morning.rescue(fire) is not none)

  @stories.count(story => story.rescue is not none)
}

// Winds forward or back, as far as dawn or noon.
pub fn Replay.wind_by(edit self, ticks: Int) { @at = (@at + ticks).clamp(0, noon) }

// Jumps to the next time that a tree first showed, and goes round to the earliest after the last.
pub fn Replay.jump_to_sighting(edit self) {
  sightings = @stories.filter_map(story => story.first_seen)
  @at = sightings.filter(at => at > @at).min() else sightings.min() else @at
}

// How things stand with one tree at one time.
pub type State = hidden | showing | out | running

pub fn Story.state(self, at: Int) -> State {
  if @rescue is some(trip) and at >= trip.arrives() { return :out }
  if @rescue is none and at >= @fire.runs_at { return :running }
  if @first_seen is some(first) and at >= first { :showing } else { :hidden }
}

// How things stand with a tree at the replay's time. The player compares that time with the tree's
// in whole minutes, so this counts all of the minute that the clock shows.
pub fn Replay.state_of(self, story: Story) -> State {
  spec minute = @at / 2
  claim (result is :out) == (story.rescue is some(trip) and trip.arrives() / 2 <= minute)
  claim (result is :running) == (story.rescue is none and story.fire.runs_at / 2 <= minute)
  claim if result is :hidden | :showing {
    (result is :showing) == (story.first_seen is some(first) and first / 2 <= minute)
  }

  story.state((@at / ticks_per_minute + 1) * ticks_per_minute - 1)
}
