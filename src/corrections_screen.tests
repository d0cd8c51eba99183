// Rule 12 on the screen: the book as the replay corrects it.
import ./clock { noon }
import ./crew { Scout }
import ./land { Ridge }
import ./players { after_busy_morning, after_pencilled_night, arrows_to, at_dawn, right, up }
import ./screens { Window }

test "the replay's book gives each strike its true ridge and its tree, wherever it's wound to" {
  var player = after_pencilled_night()
  player.session.resize(each(Window.all).size)
  _ = player.press("\t\tw")
  _ = player.skip(noon)
  book = player.read_book()
  expect book[0] == "Logbook, corrected 3 of 4 ridges right"
  expect [
    "246° Far Divide right Far Divide tree 2",
    "264° ! Granite Ridge right Granite Ridge no fire",
    "277° Far Divide wrong Tamarack Ridge tree 1",
    "wisps 06:00",
    "307° Cedar Ridge right Cedar Ridge no fire",
    "313° Tamarack Ridge tree 3",
  ].all(line => book.has(line))

  for keys in ["\t", right.repeat(72)] {
    _ = player.press(keys)
    expect player.read_book() == book
  }
}

test "whatever is pencilled, the corrections agree with the replay's own list of trees" (
  seed: u32,
  guesses: [Ridge?; 16],
) {
  var player = at_dawn(seed, Window.smallest.size, round: 4)
  spots = player.morning().strikes.map(strike => strike.spot).sorted_by(spot => spot.bearing)
  player.aim_at(0, :tamarack)
  for guess in guesses {
    _ = player.press("\t" + (guess.map(ridge => arrows_to(ridge) + "p") else ""))
  }

  _ = player.skip(noon)
  trees = player.screen().below.map(line => line.words().list())
  var expected = List<Text>(), right_ones = 0
  for index, spot in spots {
    (degrees, struck) = ("{210 + spot.bearing / 2}°", Ridge.all[spot.depth / 8])
    guess = guesses[index].map(
      ridge => "{ridge.title} {if ridge == struck { "right" } else { "wrong" }} "
    )
    fire = trees
      .first_where(words => words.get(1) == degrees and words[0].size == 1)
      .map(words => "tree {words[0]}")
    expected.push("{degrees} {guess else ""}{struck.title} {fire else "no fire"}")
    if guesses[index] == struck { right_ones += 1 }
  }

  expect player.read_strikes() == expected
  pencilled = guesses.count(guess => guess is not none)
  total = if pencilled > 0 { " {right_ones} of {pencilled} ridges right" } else { "" }
  expect player.read_book()[0] == "Logbook, corrected{total}"
}

test "the replay's book says what became of each trip" {
  var player = after_busy_morning(noon, each(Window.all).size)
  expect player.read_trips()
    == [
      "06:00 Ada 277° on Granite Ridge wrong ridge: tree 1 was on Tamarack Ridge",
      "06:00 Bo 303° on Tamarack Ridge wide: tree 3 was at 313°",
      "06:00 Cruz 246° on Far Divide put out tree 2",
      "08:00 Bo 246° on Far Divide tree 2 was already out",
      "09:00 Ada 277° on Tamarack Ridge too late: tree 1 ran at 09:24",
      "09:00 Cruz 302° on Tamarack Ridge no fire near",
      "11:20 Ada 313° on Tamarack Ridge too late: tree 3 ran at 10:50",
      "11:21 Bo 313° on Tamarack Ridge still walking at noon",
    ].join(" ")
}

test "a trip to the next strike along a tree's ridge is wide" {
  var player = at_dawn(9)
  player.send(:ada, 253, 0, :divide)
  _ = player.skip(noon)
  expect player.read_trips() == "06:00 Ada 253° on Far Divide wide: tree 2 was at 246°"
}

// A scroll bar takes a column, which may move a trip's words down a row and so lengthen the book.
test "the book has the same words in every window, whether or not it has to scroll" {
  var player = after_busy_morning(noon, Window.usual.size)
  book = player.read_book()
  for columns in 60..=80 {
    for rows in 16..=34 {
      player.session.resize((columns, rows))
      expect player.read_book().join(" ") == book.join(" ")
    }
  }
}

test "a trip may put out two trees, and a miss names just one of them" {
  var player = at_dawn(12)
  player.send(:ada, 307, 2, :cedar)
  _ = player.skip(20)
  _ = player.press("2" + up + "3")
  _ = player.skip(40)
  expect player.read_trips().starts_with("06:00 Ada 310° on Cedar Ridge put out 2 trees ")

  _ = player.skip(noon)
  expect player.read_trips()
    == [
      "06:00 Ada 310° on Cedar Ridge put out tree 1 and tree 2",
      "06:10 Bo 310° on Cedar Ridge tree 1 was already out",
      "06:10 Cruz 310° on Tamarack Ridge wrong ridge: tree 1 was on Cedar Ridge",
    ].join(" ")
  expect not player.read_book().any(line => line.contains("right"))
}

test "in the smallest window, scrolling reaches all of a fourth round, and the next night is blank" {
  var player = at_dawn(9, Window.smallest.size, round: 4)

  // Cedar Ridge is the nearest, so this is as many trips as a morning has room for. They start just
  // past its one fire, at 300°, which would keep a scout for longer.
  _ = player.press("\t".repeat(4))
  for _ in 0..5 {
    _ = player.press(arrows_to(:cedar) + "\tpw1\tw2\tw3")
    _ = player.skip(min(150, noon - 1 - player.morning().now))
  }

  for ticks in [0, 1] {
    expect player.skip(ticks).contains(if ticks == 0 { "Morning 4" } else { "Three days later" })
    expect player.read_strikes().size == 16
    trips = player.read_trips()
    for time in ["06:00", "07:15", "08:30", "09:45", "11:00"] {
      for scout in Scout.all { expect trips.count("{time} {scout.title} ") == 1 }
    }
  }

  expect player.press("n").contains("Night 5")
  expect player.screen().scale.chars.all(glyph => glyph is '─' | '┬')
  expect player.read_book() == ["Logbook night", "Strikes Pencilled", "None", "Trips", "None"]
}
