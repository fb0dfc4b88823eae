import ./examples { example_hop }
import ./units { Gigahertz, Kilometers, RainRate, Roughness }

test "a hop's budget, worked by hand" {
  expect path_loss(example_hop) == 137.55
  expect received_level(example_hop) == -39.80
  expect fade_margin(example_hop) == 35.20
}

test "the path loss is rounded to the nearest hundredth, over the whole range of paths" {
  expect path_loss(Entries { frequency: 1, length: 0.001 }) == 32.45
  expect path_loss(Entries { frequency: 300, length: 1000 }) == 201.99
}

test "a figure waits only for the entries that it needs" {
  expect received_level(Entries { ..example_hop, threshold: none }) == -39.80
  expect fade_margin(Entries { ..example_hop, threshold: none }) is none
  expect received_level(Entries { ..example_hop, branching: none }) is none
}

test "a hop's outages, set against its target" {
  expect rain_outage(example_hop) == 379
  expect multipath_outage(example_hop) == 26
  expect combined_outage(example_hop) == 405
  expect verdict(example_hop) == :meets(1171)
  expect verdict(Entries { ..example_hop, target: 99.999 }) == :misses(90)
}

test "a climate with no rain has only multipath outage" {
  expect rain_outage(Entries { ..example_hop, rain: 0 }) == 0
  expect combined_outage(Entries { ..example_hop, rain: 0 }) == 26
}

test "a hop with no margin is down all year" {
  expect combined_outage(Entries { ..example_hop, rain: 0, threshold: -39.80 }) == outage.year
  expect combined_outage(Entries { ..example_hop, threshold: 0 }) == outage.year
}

test "every corner of the entries' ranges has a verdict" {
  corner = Entries {
    ..example_hop,
    frequency: each(1, 9.999, 10, 300),
    length: each(0.001, 60, 1000),
    rain: each(0, 0.01, 1000),
    roughness: each(0.01, 100),
    power: 200,
    threshold: 0,
  }

  level = received_level(corner) else panic("the worksheet is finished")
  thinnest = Entries { ..corner, power: 0, threshold: Dbm(level - 200.01) }
  widest = Entries { ..corner, tx_gain: 200, rx_gain: 200, threshold: -200 }
  expect fade_margin(thinnest) == 0.01
  expect verdict(thinnest) is not none
  expect verdict(widest) is not none
}

test "more power never adds outage" (
  frequency: Gigahertz,
  length: Kilometers,
  rain: RainRate,
  roughness: Roughness,
) {
  var worst_rain = outage.year, worst_multipath = outage.year
  for power in -100..=200 by 3 {
    hop = Entries { ..example_hop, frequency, length, rain, roughness, power: Dbm(power) }
    by_rain = rain_outage(hop) else panic("the worksheet is finished")
    by_multipath = multipath_outage(hop) else panic("the worksheet is finished")
    expect by_rain <= worst_rain and by_multipath <= worst_multipath
    worst_rain = by_rain
    worst_multipath = by_multipath
  }
}
