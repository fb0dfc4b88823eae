import ./examples { example_hop }

test "a hop's budget, worked by hand" {
  expect path_loss(example_hop) == 137.55
  expect received_level(example_hop) == -39.80
  expect fade_margin(example_hop) == 35.20
}

test "the path loss is rounded to the nearest hundredth, over the whole range of paths" {
  expect path_loss(Entries { frequency: 1, length: 0.001 }) == 32.45
  expect path_loss(Entries { frequency: 300, length: 1000 }) == 201.99
}

test "a figure waits only for the entries that it needs" {
  expect received_level(Entries { ..example_hop, threshold: none }) == -39.80
  expect fade_margin(Entries { ..example_hop, threshold: none }) is none
  expect received_level(Entries { ..example_hop, branching: none }) is none
}
