// What the replay writes into the logbook. Its trees are numbered from 1, in the order of its
// stories.
import ./land { Bearing, Ridge }
import ./logbook { Logbook }
import ./replay { Replay }
import ./storm { Strike }

// The truth about one strike. `is_right` is none if no ridge was pencilled.
pub data Correction { bearing: Bearing, ridge: Ridge, is_right: Bool?, tree: Int? }

fn correct(replay: Replay, book: Logbook, strike: Strike) -> Correction {
  claim result.bearing == strike.spot.bearing and Int(result.ridge) == strike.spot.depth / 8
  claim if book.entry(strike.spot.bearing).ridge is some(pencilled) {
    result.is_right == some(pencilled == result.ridge)
  } else {
    result.is_right is none
  }

  claim if result.tree is some(number) {
    1 <= number <= replay.stories.size and replay.stories[number - 1].fire.root == strike.spot
  } else {
    every fire in replay.morning.fires { fire.root != strike.spot }
  }

  (bearing, ridge) = (strike.spot.bearing, strike.spot.ridge())
  Correction {
    bearing,
    ridge,
    is_right: book.entry(bearing).ridge.map(pencilled => pencilled == ridge),
    tree: replay.stories
      .find_where(story => story.fire.root == strike.spot)
      .map(index => index + 1),
  }
}

// Every strike, by rising bearing.
pub fn of_strikes(replay: Replay, book: Logbook) -> List<Correction> {
  claim is_permutation(result, replay.morning.strikes.map(strike => correct(replay, book, strike)))

  replay.morning.strikes
    .map(strike => correct(replay, book, strike))
    .sorted_by(line => line.bearing)
}

pub data Total { right: Size, pencilled: Size }

pub fn total(replay: Replay, book: Logbook) -> Total {
  spec strikes = replay.morning.strikes
  claim result.pencilled
    == strikes.count(strike => book.entry(strike.spot.bearing).ridge is not none)
  claim result.right
    == strikes.count(strike => book.entry(strike.spot.bearing).ridge == strike.spot.ridge())

  marks = replay.morning.strikes.map(strike => correct(replay, book, strike).is_right)
  Total {
    right: marks.count(mark => mark == true),
    pencilled: marks.count(mark => mark is not none),
  }
}
