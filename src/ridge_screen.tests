// Rule 14 on the screen: where each bolt ends, and the words that name its ridge in a low window.
import ./land { Land, Ridge, Spot }
import ./players { Player }
import ./screens { Screen, Window, horizon, slope, star, upright }

test "each bolt ends in the cell that best shows its ridge, however thin that is" (
  seed: u32,
  window: Window,
) {
  var player = Player.new(seed, window.size)
  country = player.land()
  while player.is_storming() {
    if player.flash() is some(flash) and flash.age == 0 {
      expect_end_at(player.screen(), country, flash.strike.spot)
    }

    player.game.advance()
  }
}

fn expect_end_at(screen: Screen, country: Land, spot: Spot) {
  (column, row) = screen.bolt_end()
  shares =
    List.filled_by(screen.picture.size, at => screen.eighths_of(country, spot.ridge(), column, at))
  ground = slope(spot, country.height(spot))
  if spot.depth >= 8 and ground < horizon(country, Spot { ..spot, depth: spot.depth / 8 * 8 - 1 }) {
    // It goes down its own ridge as far as the crest in front, and no further.
    expect screen.find("{star}").is_empty() and shares.find_last_where(share => share > 0) == row
    return
  }

  // The star's cell is mostly its own ridge, if any is, and no such cell is nearer to the strike.
  expect screen.find("{star}") == [(column, row)]
  enough = min(5, shares.max() else panic("there are rows"))
  expect shares[row] >= enough
  for at, share in shares {
    if share >= enough {
      expect (at - screen.row(ground)).abs() >= (row - screen.row(ground)).abs()
    }
  }
}

test "these bolts end on the ridge that they struck, and not on the one in front" {
  (seed, number, ridge, end) = each(
    (39, 2, Ridge.tamarack, star),
    (0, 6, Ridge.divide, upright),
    // This one is in a dip of the nearest ridge, where there's no crest to come down behind.
    (25, 5, Ridge.cedar, star),
  )

  var player = Player.new(u32(seed))
  player.wait_for_bolt(number)
  screen = player.screen()
  (column, row) = screen.bolt_end()
  expect player.flash()?.strike.spot.ridge() == ridge
  expect screen.picture[row][column].glyph == end
  expect screen.eighths_of(player.land(), ridge, column, row) > 0
}

test "a low window names the latest bolt's ridge until the storm has passed, and pencils nothing" {
  (columns, rows) = each((80, 16), (60, 16), (80, 23))
  var player = Player.new(16, (columns, rows))
  while player.logged() == 0 {
    expect not player.look().contains("struck")
    player.game.advance()
  }

  // That's all of bolt 10, and the dark after it.
  player.wait_for_bolt(10)
  while player.logged() == 10 {
    expect player.screen().below[4] == " That bolt struck Far Divide."
    expect player.mark(216) == "↑"
    player.game.advance()
  }

  expect player.read_strikes().has("216°")
  while player.is_storming() {
    expect player.look().contains("That bolt struck")
    player.game.advance()
  }

  expect player.screen().below[4] == " The storm has passed. Press n for the morning."
  expect not player.look().contains("struck")
}

test "a window of 24 rows names no ridge" {
  var player = Player.new(16)
  while player.is_storming() { expect not player.wait().contains("struck") }
}

test "a low window names the ridge of a star that's drawn on another one's color" {
  (seed, title) = each((468, "Tamarack Ridge"), (43, "Granite Ridge"))
  var player = Player.new(u32(seed), (80, 16))
  player.wait_for_bolt(4)
  expect player.screen().below[4] == " That bolt struck {title}."
}

// The ridges that a player could take the bolt on this screen to have struck. They believe any
// words, and otherwise read the picture as README.md tells them to.
fn readings(screen: Screen, country: Land) -> List<Ridge> {
  named = Ridge.all.filter(ridge => screen.below.has(" That bolt struck {ridge.title}."))
  if not named.is_empty() { return named }

  (column, row) = screen.bolt_end()
  Ridge.all.filter(ridge => {
    here = screen.eighths_of(country, ridge, column, row)
    if screen.picture[row][column].glyph == star { return here > 4 }

    // It stops at the crest in front of this ridge.
    ridge is not :cedar and here > 0 and screen.eighths_of(country, ridge, column, row + 1) == 0
  })
}

type Columns = Int where 60 <= it <= 250
type Rows = Int where 16 <= it <= 50

test "in any window, the screen tells each bolt's ridge and no other" (
  seed: u32,
  columns: Columns,
  rows: Rows,
) {
  var player = Player.new(seed)
  country = player.land()
  for number in 1..=13 {
    player.wait_for_bolt(number)
    :night(_, night) = player.game.phase else panic("it's still night")
    struck = night.log[number - 1].spot.ridge()

    // The picture is lowest at 16 rows, and at 24 it's the lowest that has to do without words.
    for height in [Int(rows), 16, 24] {
      player.session.resize((columns, height))
      expect readings(player.screen(), country) == [struck]
      expect player.look().contains("struck") == (height < 24)
    }
  }
}
