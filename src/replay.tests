import ./crew { Target }
import ./land { Spot }
import ./morning { with_only }
import ./samples { dawn }

// A fire's smoke keeps its depth, so one that has a depth to itself can be picked out of the air.
test "a tree's first sighting is when its smoke first appeared in the morning's air" (seed: u32) {
  day = dawn(seed)
  stories = Replay.new(day).stories
  story = stories.first_where(one => {
    stories.count(other => other.fire.root.depth == one.fire.root.depth) == 1
  }) else return

  first = story.first_seen else noon + 1
  for at in [first / 2, max(first - 1, 0), min(first, noon)] {
    air = day.air(at)
    expect (air.smoke + air.blazes).any(puff => puff.spot.depth == story.fire.root.depth)
      == (at >= first)
  }
}

// A tree that only shows once it has run is rare, so this lights every strike, late and briefly.
test "a tree's first sighting is the first moment with any of its smoke in the air, up to noon" (
  seed: u32,
) {
  day = dawn(seed)
  for strike in day.strikes {
    fire = Fire { root: strike.spot, wakes_at: 150, breath: 22, rest: 30, runs_at: 400 }
    alone = with_only(day, [fire])
    first = List.filled_by(noon + 1, at => at).first_where(at => {
      air = alone.air(at)
      not (air.smoke + air.blazes).is_empty()
    })

    expect Replay.new(alone).stories[0].first_seen == first
  }
}

test "smoke in the open shows at once, and smoke behind a ridge shows later or never" {
  var open = 0, later = 0, unseen = 0
  for seed in 0..40 {
    day = dawn(u32(seed))
    for story in Replay.new(day).stories {
      root = story.fire.root
      if day.land.can_see(root, day.land.height(root)) {
        expect story.first_seen == story.fire.wakes_at
        open += 1
      } else if story.first_seen is some(first) {
        expect first > story.fire.wakes_at
        later += 1
      } else {
        unseen += 1
      }
    }
  }

  expect open >= 30 and later >= 30 and 1 <= unseen <= 16
}

test "a story goes from hidden to showing, and then is out or running" {
  root = Spot { bearing: 9, depth: 1 }
  fire = Fire { root, wakes_at: 0, breath: 30, rest: 20, runs_at: 400 }
  missed = Story { fire, first_seen: 50, rescue: none }
  expect [49, 50, 399, 400].map(at => missed.state(at))
    == [State.hidden, :showing, :showing, :running]

  trip = Trip {
    scout: :bo,
    target: Target { bearing: 9, ridge: :cedar },
    leaves: 100,
    puts_out: true,
  }

  caught = Story { ..missed, rescue: trip }
  expect [159, 160, 400].map(at => caught.state(at)) == [State.showing, :out, :out]
}

test "jumping visits each first sighting in order" {
  var film = Replay.new(dawn(1))
  sightings = film.stories.filter_map(story => story.first_seen).sorted()
  film.wind_by(9999)
  for at in sightings + [sightings[0]] {
    film.jump_to_sighting()
    expect film.at == at
  }
}

data Errand { leaves: Tick, tree: u8 }

// The replay works from all of the morning's trips, which the lookout hadn't all sent at the time.
test "the replay's sightings are those of a lookout who watched while sending scouts" (
  seed: u32,
  errands: [Errand; 3],
) {
  var day = dawn(seed), seen = Map<Spot, Int>()
  loop {
    for index, errand in errands {
      if errand.leaves / 2 != day.now { continue }
      root = day.fires[errand.tree % day.fires.size].root
      day.send(crew.Scout.all[index], Target { bearing: root.bearing, ridge: root.ridge() })
    }

    for fire in day.fires {
      puffs = day.smoke_from(fire, day.now) + day.blaze_from(fire, day.now)
      if not seen.has(fire.root) and not puffs.is_empty() { seen[fire.root] = day.now }
    }

    if day.is_over() { break }
    day.advance()
  }

  for story in Replay.new(day).stories { expect story.first_seen == seen.get(story.fire.root) }
}
