// Rule 14: the screen tells each bolt's ridge, in words if the window is low.
import ./land { Land, Ridge }
import ./players { Player }
import ./screens { Screen, star }

test "a low window names the latest bolt's ridge until the storm has passed, and pencils nothing" {
  (columns, rows) = each((80, 16), (60, 16), (80, 23))
  var player = Player.new(16, (columns, rows))
  while player.logged() == 0 {
    expect not player.look().contains("struck")
    player.game.advance()
  }

  // That's all of bolt 10, and the dark after it.
  player.wait_for_bolt(10)
  while player.logged() == 10 {
    expect player.screen().below[4] == " That bolt struck Far Divide."
    expect player.mark(216) == "↑"
    player.game.advance()
  }

  expect player.read_strikes().has("216°")
  while player.is_storming() {
    expect player.look().contains("That bolt struck")
    player.game.advance()
  }

  expect player.screen().below[4] == " The storm has passed. Press n for the morning."
  expect not player.look().contains("struck")
}

test "a window of 24 rows names no ridge" {
  var player = Player.new(16)
  while player.is_storming() { expect not player.wait().contains("struck") }
}

test "a low window names the ridge of a star that's drawn on another one's color" {
  (seed, title) = each((468, "Tamarack Ridge"), (43, "Granite Ridge"))
  var player = Player.new(u32(seed), (80, 16))
  player.wait_for_bolt(4)
  expect player.screen().below[4] == " That bolt struck {title}."
}

// The ridges that a player could take the bolt on this screen to have struck. They believe any
// words, and otherwise read the picture as README.md tells them to.
fn readings(screen: Screen, country: Land) -> List<Ridge> {
  named = Ridge.all.filter(ridge => screen.below.has(" That bolt struck {ridge.title}."))
  if not named.is_empty() { return named }

  (column, row) = screen.bolt_end()
  Ridge.all.filter(ridge => {
    here = screen.eighths_of(country, ridge, column, row)
    if screen.picture[row][column].glyph == star { return here > 4 }

    // It stops at the crest in front of this ridge.
    ridge is not :cedar and here > 0 and screen.eighths_of(country, ridge, column, row + 1) == 0
  })
}

type Columns = Int where 60 <= it <= 250
type Rows = Int where 16 <= it <= 50

test "in any window, the screen tells each bolt's ridge and no other" (
  seed: u32,
  columns: Columns,
  rows: Rows,
) {
  var player = Player.new(seed)
  :night(country, _) = copy player.game.phase else panic("a round opens at night")
  for number in 1..=13 {
    player.wait_for_bolt(number)
    :night(_, night) = player.game.phase else panic("it's still night")
    struck = night.log[number - 1].spot.ridge()

    // The picture is lowest at 16 rows, and at 24 it's the lowest that has to do without words.
    for height in [Int(rows), 16, 24] {
      player.session.resize((columns, height))
      expect readings(player.screen(), country) == [struck]
      expect player.look().contains("struck") == (height < 24)
    }
  }
}
