const near = Target { bearing: 100, ridge: :cedar }

test "a scout can go again on the tick of their return, and not before" {
  var team = Crew.new()
  team.send(:ada, near, 10)
  expect team.send(:ada, near, 10) fails StillOut { .. }
  expect team.send(:ada, near, 199) fails StillOut { .. }
  team.send(:bo, near, 199)
  team.send(:ada, near, 200)
  expect team.trips.map(trip => trip.returns()) == [200, 389, 390]
}

test "a search takes in three degrees to each side, on one ridge" {
  expect [93, 94, 106, 107].map(bearing => near.covers(Spot { bearing, depth: 7 }))
    == [false, true, true, false]
  expect not near.covers(Spot { bearing: 100, depth: 8 })
}
