import ./examples { example_hop }

test "a report has every entry, the results and the method" {
  expect render(example_hop) == """
    HOP BUDGET WORKSHEET

    Entries
    Transmit power             power         20.00  dBm
    Transmit antenna gain      tx-gain       38.50  dBi
    Receive antenna gain       rx-gain       42.00  dBi
    Transmit feeder loss       tx-feeder      0.50  dB
    Receive feeder loss        rx-feeder      0.75  dB
    Branching loss, both ends  branching      1.50  dB
    Frequency                  frequency    18.000  GHz
    Path length                length       10.000  km
    Receiver threshold         threshold    -75.00  dBm
    Rain rate at 0.01 %        rain          32.00  mm/h
    Terrain roughness factor   roughness      1.00
    Availability target        target     99.99500  %

    Results
    {results.render(example_hop)}
    Method
    Path loss is the free-space loss plus the air absorption. The absorption is an
    approximation for sea level, 15 °C and 7.5 g/m³ of water vapor. Rain is by
    ITU-R P.838-3 and P.530-17, for horizontal polarization. Multipath is by
    Barnett-Vigants, for a temperate climate. Time that is lost to both at once
    counts once. A year is 365 days.

    """
}

test "the method names diversity just when the results have its rows" {
  (hop, addition) = each(
    (Entries { ..example_hop, spacing: 12 }, diversity_method),
    (Entries { ..example_hop, separation: 30 }, diversity_method),
    (Entries { ..example_hop, div_gain: 36 }, ""),
  )
  expect render(hop).ends_with("A year is 365 days.\n{addition}")
}

const diversity_method = "Diversity is by Vigants and doesn't help against rain.\n"

test "a report reads back as the entries that it was made from" (some_entries: Entries) {
  var finished = some_entries
  for field in some_entries.blanks() { finished = finished.enter(field, field.quantity.lowest) }

  expect parse(render(finished)) == finished
}

test "a report from before the air's absorption was counted still opens" {
  saved = """
    HOP BUDGET WORKSHEET

    Entries
    Transmit power             power         20.00  dBm
    Transmit antenna gain      tx-gain       38.50  dBi
    Receive antenna gain       rx-gain       42.00  dBi
    Transmit feeder loss       tx-feeder      0.50  dB
    Receive feeder loss        rx-feeder      0.75  dB
    Branching loss, both ends  branching      1.50  dB
    Frequency                  frequency    18.000  GHz
    Path length                length       10.000  km
    Receiver threshold         threshold    -75.00  dBm
    Rain rate at 0.01 %        rain          32.00  mm/h
    Terrain roughness factor   roughness      1.00
    Availability target        target     99.99500  %

    Results
    Path loss           137.55  dB
    Received level      -39.80  dBm
    Fade margin          35.20  dB
    Rain outage            379  s a year  (6.3 minutes)
    Multipath outage        26  s a year
    Combined outage        405  s a year  (6.8 minutes)
    Allowed outage       1,576  s a year  (26.3 minutes)
    Availability      99.99871  %
    MEETS the 99.995 % target, with 1,171 s a year to spare.

    Method
    Path loss is the free-space loss. Rain is by ITU-R P.838-3 and P.530-17, for
    horizontal polarization. Multipath is by Barnett-Vigants, for a temperate
    climate. Time that is lost to both at once counts once. A year is 365 days.

    """
  expect parse(saved) == example_hop
}

test "a report that was edited by hand opens with the new value" {
  edited = "\u{feff}" + render(example_hop).replace("10.000", "12").replace("\n", "\r\n")
  expect parse(edited) == Entries { ..example_hop, length: 12 }
}

test "a damaged report is refused" {
  (before, after) = each(
    ("HOP", "SHOP"),
    ("10.000", "-10"),
    ("  km", "  mi"),
    ("rx-gain", "tx-gain"),
    ("Results", "Transmit power power 30 dBm\nResults"),
  )
  expect parse(render(example_hop).replace(before, after)) fails Refusal { .. }
}

const diverse_hop = Entries { ..example_hop, spacing: 12.25, div_gain: 36.75, separation: 296.5 }

test "a report with a damaged diversity entry is refused, and never opened without it" {
  (before, after) = each(
    ("12.25", "31"),
    ("12.25  m", "12.25  ft"),
    ("div-gain", "rx-gain"),
    ("Diversity channel", "Channel"),
    ("Results", "Diversity antenna spacing spacing 10 m\nResults"),
  )
  expect parse(render(diverse_hop).replace(before, after)) fails Refusal { .. }
}

test "a report that was cut short never gives other values" {
  hop = each(example_hop, diverse_hop)
  whole = render(hop)
  for size in 0..whole.size {
    opened = parse(whole.bytes[..size].utf8_lossy()) catch Refusal { .. } { continue }
    expect opened == hop
  }
}
