// Rule 12 on the screen: the book as the replay corrects it.
import ./clock { noon }
import ./game { dawn_of_round }
import ./land { Ridge }
import ./players { Player, after_pencilled_night, down, right, up }
import ./screens { Window }

test "the replay's book gives each strike its true ridge and its tree, wherever it's wound to" {
  var player = after_pencilled_night()
  player.session.resize(each(Window.all).size)
  _ = player.press("\t\tw")
  _ = player.skip(noon)
  book = player.read_book()
  expect book[0] == "Logbook, corrected 3 of 4 ridges right"
  expect [
    "246° Far Divide right Far Divide tree 2",
    "264° ! Granite Ridge right Granite Ridge no fire",
    "277° Far Divide wrong Tamarack Ridge tree 1",
    "wisps 06:00",
    "307° Cedar Ridge right Cedar Ridge no fire",
    "313° Tamarack Ridge tree 3",
  ].all(line => book.has(line))

  for keys in ["\t", right.repeat(72)] {
    _ = player.press(keys)
    expect player.read_book() == book
  }
}

test "whatever is pencilled, the corrections agree with the replay's own list of trees" (
  seed: u32,
  guesses: [Ridge?; 16],
) {
  var player = Player.new(seed, Window.smallest.size)
  player.game = dawn_of_round(seed, 4)
  player.game.is_reading_help = false
  spots = player.morning().strikes.map(strike => strike.spot).sorted_by(spot => spot.bearing)
  player.game.aim(-240, 0)
  for guess in guesses {
    _ = player.press(
      "\t" + (guess.map(ridge => down.repeat(3) + up.repeat(Int(ridge)) + "p") else "")
    )
  }

  _ = player.skip(noon)
  trees = player.screen().below.map(line => line.words().list())
  var expected = List<Text>(), right_ones = 0
  for index, spot in spots {
    (degrees, struck) = ("{210 + spot.bearing / 2}°", Ridge.all[spot.depth / 8])
    guess = guesses[index].map(
      ridge => "{ridge.title} {if ridge == struck { "right" } else { "wrong" }} "
    )
    fire = trees
      .first_where(words => words.get(1) == degrees and words[0].size == 1)
      .map(words => "tree {words[0]}")
    expected.push("{degrees} {guess else ""}{struck.title} {fire else "no fire"}")
    if guesses[index] == struck { right_ones += 1 }
  }

  expect player.read_strikes() == expected
  pencilled = guesses.count(guess => guess is not none)
  total = if pencilled > 0 { " {right_ones} of {pencilled} ridges right" } else { "" }
  expect player.read_book()[0] == "Logbook, corrected{total}"
}
