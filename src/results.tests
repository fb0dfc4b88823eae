import ./examples { example_hop }

test "a finished worksheet's results" {
  expect render(example_hop) == """
    Path loss           137.55  dB
    Received level      -39.80  dBm
    Fade margin          35.20  dB
    Rain outage            379  s a year  (6.3 minutes)
    Multipath outage        26  s a year
    Combined outage        405  s a year  (6.8 minutes)
    Allowed outage       1,576  s a year  (26.3 minutes)
    Availability      99.99871  %
    MEETS the 99.995 % target, with 1,171 s a year to spare.

    """
}

test "a missed target says by how much" {
  expect render(Entries { ..example_hop, target: 100 })
    .ends_with("MISSES the 100 % target, by 405 s a year.\n")
}

test "an unfinished worksheet shows the figures that it can" {
  expect render(Entries {}) == ""
  expect render(Entries { ..example_hop, threshold: none })
    == "Path loss       137.55  dB\nReceived level  -39.80  dBm\n"
}

test "long outages are also given in a larger unit" {
  expect in_larger_unit(5400) == "1.5 hours"
  expect in_larger_unit(outage.year) == "365.0 days"
}

test "a figure beyond its model's limits gets a note" {
  (hop, words) = each(
    (Entries { ..example_hop, frequency: 23 }, "absorption by the air"),
    (Entries { ..example_hop, threshold: -39.80 }, "no fade margin"),
    (Entries { ..example_hop, threshold: -54.79 }, "15 dB margin"),
    (Entries { ..example_hop, threshold: -40 }, "stops at 1 % of a year"),
    (Entries { ..example_hop, power: 30 }, "stops at 315 s a year"),
    (Entries { ..example_hop, length: 61 }, "stops at 60 km"),
    (Entries { ..example_hop, frequency: 101 }, "stops at 100 GHz"),
  )
  expect render(hop).contains(words)
  expect cautions(Entries { ..example_hop, rain: 0 }) == []
}
