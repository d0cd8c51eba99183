const near = Target { bearing: 100, ridge: :cedar }

test "a scout can go again on the tick of their return, and not before" {
  (puts_out, back, returns) = each((true, 200, [200, 389, 390]), (false, 160, [160, 309, 310]))
  var team = Crew.new()
  team.send(:ada, near, 10, puts_out)
  expect team.send(:ada, near, 10, puts_out) fails StillOut { .. }
  expect team.send(:ada, near, back - 1, puts_out) fails StillOut { .. }
  team.send(:bo, near, back - 1, puts_out)
  team.send(:ada, near, back, puts_out)
  expect team.trips.map(trip => trip.returns()) == returns
}

test "a search takes in three degrees to each side, on one ridge" {
  expect [93, 94, 106, 107].map(bearing => near.covers(Spot { bearing, depth: 7 }))
    == [false, true, true, false]
  expect not near.covers(Spot { bearing: 100, depth: 8 })
}
