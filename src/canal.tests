pub const calm = Canal { cross_currents: [0; reach_count] }

fn resting_at(along: Int, across: Int) -> Ferry { Ferry { position: Vector { along, across } } }

test "a ferry that nobody pulls drifts back down the canal" {
  expect Ferry {}.towed(calm, 0, 0)
    == Ferry { position: Vector { along: -6 }, velocity: Vector { along: -12 } }
}

test "equal ropes tow the ferry straight, and one rope tows it toward its bank" {
  expect Ferry {}.towed(calm, 10, 10).velocity == Vector { along: 88, across: 0 }
  expect Ferry {}.towed(calm, 10, 0).velocity == Vector { along: 38, across: -60 }
  expect Ferry {}.towed(calm, 0, 10).velocity == Vector { along: 38, across: 60 }
}

test "momentum carries the ferry over the bank, and the field drains it back" {
  var ferry = Ferry { position: Vector { across: 550 }, velocity: Vector { across: 200 } }
  ferry = ferry.towed(calm, 0, 0)
  expect ferry.position.across == 730 and ferry.position.is_in_field()

  // Its speeds are 68, -5, -64, -111, -148 and -178.
  for across in [844, 875, 841, 754, 625, 462] {
    ferry = ferry.towed(calm, 0, 0)
    expect ferry.position.across == across
  }
}

test "a rope draws the ferry out of its own field" {
  expect resting_at(0, 900).towed(calm, 0, 10).velocity.across == -60 - 30
}

test "each reach has its own current" {
  canal = Canal { cross_currents: [1, 2, 3, 4, 5, 6, 7, 8] }
  expect [-4000, 0, 1499, 1500, 11_999, 12_400].map(along => {
    canal.current_at(Vector { along }).across
  }) == [1, 1, 1, 2, 8, 8]
}

test "the edge of the bank is still canal" {
  expect not Vector { across: each(-600, 0, 600) }.is_in_field()
  expect Vector { across: each(-601, 601) }.is_in_field()
}

test "a seed always digs the same canal" (seed: Int) {
  expect Canal.from_seed(seed) == Canal.from_seed(seed)
}

expect Canal.from_seed(1) != Canal.from_seed(2)
