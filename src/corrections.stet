// What the replay writes into the logbook. Its trees are numbered from 1, in the order of its
// stories.
import ./clock { noon }
import ./crew { Trip, search_width }
import ./land { Bearing, Ridge }
import ./logbook { Logbook }
import ./replay { Replay, Story }
import ./storm { Strike }

// The truth about one strike. `is_right` is none if no ridge was pencilled.
pub data Correction { bearing: Bearing, ridge: Ridge, is_right: Bool?, tree: Int? }

fn correct(replay: Replay, book: Logbook, strike: Strike) -> Correction {
  claim result.bearing == strike.spot.bearing and Int(result.ridge) == strike.spot.depth / 8
  claim if book.entry(strike.spot.bearing).ridge is some(pencilled) {
    result.is_right == some(pencilled == result.ridge)
  } else {
    result.is_right is none
  }

  claim if result.tree is some(number) {
    1 <= number <= replay.stories.size and replay.stories[number - 1].fire.root == strike.spot
  } else {
    every fire in replay.morning.fires { fire.root != strike.spot }
  }

  (bearing, ridge) = (strike.spot.bearing, strike.spot.ridge())
  Correction {
    bearing,
    ridge,
    is_right: book.entry(bearing).ridge.map(pencilled => pencilled == ridge),
    tree: replay.stories
      .find_where(story => story.fire.root == strike.spot)
      .map(index => index + 1),
  }
}

// Every strike, by rising bearing.
pub fn of_strikes(replay: Replay, book: Logbook) -> List<Correction> {
  claim is_permutation(result, replay.morning.strikes.map(strike => correct(replay, book, strike)))

  replay.morning.strikes
    .map(strike => correct(replay, book, strike))
    .sorted_by(line => line.bearing)
}

pub data Total { right: Size, pencilled: Size }

pub fn total(replay: Replay, book: Logbook) -> Total {
  spec strikes = replay.morning.strikes
  claim result.pencilled
    == strikes.count(strike => book.entry(strike.spot.bearing).ridge is not none)
  claim result.right
    == strikes.count(strike => book.entry(strike.spot.bearing).ridge == strike.spot.ridge())

  marks = replay.morning.strikes.map(strike => correct(replay, book, strike).is_right)
  Total {
    right: marks.count(mark => mark == true),
    pencilled: marks.count(mark => mark is not none),
  }
}

// The ways in which a trip can miss a tree. The first that fits any tree is the one that's told.
pub type Miss = too_late | already_out | wrong_ridge | wide

// Ten degrees.
const wide_reach = 20

spec fn gap(trip: Trip, story: Story) -> Int {
  max(story.fire.root.bearing - trip.target.bearing, trip.target.bearing - story.fire.root.bearing)
}

// How a trip missed a tree that it didn't put out, or none if it was nowhere near.
fn miss(trip: Trip, story: Story) -> Miss? {
  spec off = gap(trip, story)
  spec is_on_ridge = story.fire.root.depth / 8 == Int(trip.target.ridge)
  claim (result == Miss.too_late) == (is_on_ridge and off <= 6 and story.rescue is none)
  claim (result == Miss.already_out) == (is_on_ridge and off <= 6 and story.rescue is not none)
  claim (result == Miss.wrong_ridge) == (not is_on_ridge and off <= 6)
  claim (result == Miss.wide) == (is_on_ridge and 6 < off <= 20)

  if trip.target.covers(story.fire.root) {
    return if story.rescue is none { :too_late } else { :already_out }
  }

  if turn(trip, story) <= search_width { return :wrong_ridge }
  if story.fire.root.ridge() == trip.target.ridge and turn(trip, story) <= wide_reach {
    :wide
  } else {
    none
  }
}

// How many bearings lie between the middle of the search and this tree.
fn turn(trip: Trip, story: Story) -> Int { (story.fire.root.bearing - trip.target.bearing).abs() }

// Each tree is given by its number.
pub type Outcome = still_walking | put_out(List<Int>) | missed(Miss, Int) | no_fire_near

pub fn of_trip(replay: Replay, trip: Trip) -> Outcome {
  spec stories = replay.stories
  claim (result is :still_walking) == (trip.arrives() > 720)
  claim (result is :put_out(_))
    == (trip.arrives() <= 720 and any story in stories { story.rescue == trip })
  claim if result is :put_out(trees) {
    every tree in trees {
      1 <= tree <= stories.size and stories[tree - 1].rescue == trip
    }
  }

  claim if result is :put_out(trees) {
    every index in 0..stories.size {
      if stories[index].rescue == trip { trees.has(index + 1) }
    }
  }

  // It's the first kind of miss that fits, and of those the nearest tree, and then the lowest
  // number.
  claim if result is :missed(how, tree) {
    1 <= tree <= stories.size
      and miss(trip, stories[tree - 1]) == how
      and every index in 0..stories.size {
        if miss(trip, stories[index]) is some(other) {
          (Int(how), gap(trip, stories[tree - 1]), tree)
            <= (Int(other), gap(trip, stories[index]), index + 1)
        }
      }
  }

  claim if result is :no_fire_near {
    every story in stories { miss(trip, story) is none }
  }

  // No scout is blamed for a fire that they reached in time, or loses the credit to a later one.
  claim if replay.morning.crew.trips.has(trip) and result is :missed(:too_late, tree) {
    stories[tree - 1].fire.runs_at <= trip.arrives()
  }

  claim if replay.morning.crew.trips.has(trip) and result is :missed(:already_out, tree) {
    stories[tree - 1].rescue is some(other) and other != trip and other.arrives() <= trip.arrives()
  }

  if trip.arrives() > noon { return :still_walking }
  trees = List.filled_by(replay.stories.size, index => index + 1)
  saved = trees.filter(tree => replay.stories[tree - 1].rescue == trip)
  if not saved.is_empty() { return :put_out(saved) }

  (how, tree) = trees
      .filter_map(tree => miss(trip, replay.stories[tree - 1]).map(how => (how, tree)))
      .min_by(((how, tree)) => (Int(how), turn(trip, replay.stories[tree - 1]), tree))
    else return :no_fire_near
  :missed(how, tree)
}
