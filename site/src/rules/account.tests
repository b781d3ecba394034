import ../testing/shapes { block }

test "each use has its own land, and a parcel that doesn't count isn't with the plots" {
  var ground = Ground(block(0, 0, 100, 10))
  owners: List<Owner> = [:plot(7), :road, :stream_bank, :water_point, :plot(8)]
  for i, owner in owners {
    ground.give(block(F64(i * 10), 0, F64(i * 11 + 1), 10), owner)
  }

  expect Account(ground, [7]).entries.map(entry => entry.area) == [10, 20, 30, 40, 50, 850]
}

test "areas that would each round down still add up to the field" {
  var ground = Ground(block(0, 0, 31.2, 1))
  ground.give(block(0, 0, 10.4, 1), :road)
  ground.give(block(0, 0, 20.8, 1), :stream_bank)
  account = Account(ground, [])
  expect account.field_area == 31
  expect account.entries.map(entry => entry.area) == [0, 10, 11, 0, 0, 10]
}
