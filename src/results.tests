import ./examples { example_hop, long_hop }
import ./radio_model
import ./units { Db, Dbm, Gain, Gigahertz, Kilometers, Loss, RainRate, Roughness }
import ./units { Availability, Separation, Spacing }

test "a finished worksheet's results" {
  expect render(example_hop) == """
    Free-space loss     137.55  dB
    Air absorption        0.59  dB
    Path loss           138.14  dB
    Received level      -40.39  dBm
    Fade margin          34.61  dB
    Rain outage            408  s a year  (6.8 minutes)
    Multipath outage        30  s a year
    Combined outage        438  s a year  (7.3 minutes)
    Allowed outage       1,576  s a year  (26.3 minutes)
    Availability      99.99861  %
    MEETS the 99.995 % target, with 1,138 s a year to spare.

    """
}

test "diversity's two rows come just above the multipath outage" {
  expect render(Entries { ..long_hop, spacing: 12 }) == """
    Free-space loss          142.24  dB
    Air absorption             0.43  dB
    Path loss                142.67  dB
    Received level           -41.67  dBm
    Fade margin               28.33  dB
    Rain outage                   4  s a year
    Unprotected multipath    21,454  s a year  (6.0 hours)
    Diversity improvement     14.53  times
    Multipath outage          1,477  s a year  (24.6 minutes)
    Combined outage           1,481  s a year  (24.7 minutes)
    Allowed outage              315  s a year  (5.3 minutes)
    Availability           99.99530  %
    MISSES the 99.999 % target, by 1,166 s a year.
    Note: the rain outage is extrapolated, since its model stops at 315 s a year.

    """
}

test "diversity's rows wait for the multipath outage, and for nothing else" {
  hop = Entries { ..long_hop, separation: 296.5 }
  expect render(Entries { ..hop, roughness: none })
    == render(Entries { ..long_hop, roughness: none })
  expect render(Entries { ..hop, rain: none, target: none }).contains("  8.47  times\n")
}

test "the combined outage and the verdict go by the protected multipath outage" {
  hop = Entries { ..long_hop, spacing: 12 }
  expect outages(Entries { ..hop, power: 35 }) == [6785, 45.94, 148, 150]
  expect outages(Entries { ..hop, power: 45 }) == [679, 200, 4, 5]
  expect outages(Entries { ..example_hop, spacing: 16 }) == [30, 200, 1, 409]
  expect outages(Entries { ..hop, spacing: 30, div_gain: 100, threshold: -41.67 })
    == [31_536_000, 1, 31_536_000, 31_536_000]

  expect render(Entries { ..hop, power: 35 })
    .contains("\nMEETS the 99.999 % target, with 165 s a year to spare.\n")
  expect render(Entries { ..hop, separation: 296.5 })
    .contains("\nMISSES the 99.999 % target, by 622 s a year.\n")
}

fn outages(hop: Entries) -> List<Db> {
  text = render(hop)
  labels = ["Unprotected multipath", "Diversity improvement", "Multipath outage", "Combined outage"]
  labels.map(label => printed(text, label))
}

test "a missed target says by how much" {
  expect render(Entries { ..example_hop, target: 100 })
    .ends_with("MISSES the 100 % target, by 438 s a year.\n")
}

test "a hop that is beyond several limits gets every note" {
  hop = Entries {
    ..example_hop,
    frequency: 23,
    length: 12,
    threshold: -52.34,
    rain: 145,
    roughness: 4,
    target: 99.99901,
  }

  expect render(hop).ends_with("""
    MISSES the 99.99901 % target, by 892,988 s a year.
    Note: the rain outage is extrapolated, since its model stops at 1 % of a year.
    Note: the multipath outage may be too low, since its model needs a 15 dB margin.

    """)
}

test "an unfinished worksheet shows the figures that it can" {
  expect render(Entries {}) == ""
  expect render(Entries { ..example_hop, threshold: none }) == """
    Free-space loss  137.55  dB
    Air absorption     0.59  dB
    Path loss        138.14  dB
    Received level   -40.39  dBm

    """
}

test "long outages are also given in a larger unit" {
  expect in_larger_unit(59) is none
  expect in_larger_unit(60) == "1.0 minutes"
  expect in_larger_unit(3600) == "1.0 hours"
  expect in_larger_unit(5400) == "1.5 hours"
  expect in_larger_unit(86_400) == "1.0 days"
  expect in_larger_unit(outage.year) == "365.0 days"
}

test "a figure beyond its model's limits gets a note" {
  (hop, words) = each(
    (Entries { ..example_hop, threshold: -40.39 }, "no fade margin"),
    (Entries { ..example_hop, threshold: -55.38 }, "15 dB margin"),
    (Entries { ..example_hop, threshold: -40.59 }, "stops at 1 % of a year"),
    (Entries { ..example_hop, power: 30 }, "stops at 315 s a year"),
    (Entries { ..example_hop, length: 61 }, "stops at 60 km"),
    (Entries { ..example_hop, frequency: 101 }, "stops at 100 GHz"),
  )
  expect render(hop).contains(words)
  expect cautions(Entries { ..example_hop, rain: 0 }) == []
  expect cautions(Entries { ..example_hop, frequency: 23 }) == []
}

test "each note starts exactly at its limit" {
  (within, beyond, words) = each(
    (
      Entries { ..example_hop, threshold: -55.39 },
      Entries { ..example_hop, threshold: -55.38 },
      "the multipath outage may be too low, since its model needs a 15 dB margin.",
    ),
    (
      Entries { ..example_hop, threshold: -40.40 },
      Entries { ..example_hop, threshold: -40.39 },
      "the hop has no fade margin, so it counts as down all year.",
    ),
    (
      Entries { ..example_hop, length: 60 },
      Entries { ..example_hop, length: 60.001 },
      "the rain outage is extrapolated, since its model stops at 60 km.",
    ),
    (
      Entries { ..example_hop, frequency: 100 },
      Entries { ..example_hop, frequency: 100.001 },
      "the rain outage is extrapolated, since its model stops at 100 GHz.",
    ),
  )
  expect not render(within).contains(words)
  expect render(beyond).contains("\nNote: {words}\n")
}

const short_path_note =
  "Note: the path is too short for these antennas, so the received level is too high."

fn first_note(entries: Entries) -> Text? {
  render(entries).lines().first_where(line => line.starts_with("Note: "))
}

test "a path whose free-space loss is less than its antennas' gains gets the first note" {
  short = Entries { ..example_hop, length: 0.014 }
  expect budget.free_space_loss(short) == 80.48
  expect first_note(short) == short_path_note
  expect first_note(Entries { ..short, threshold: 200 }) == short_path_note
  expect first_note(Entries { tx_gain: 38.5, rx_gain: 42, frequency: 18, length: 0.014 })
    == short_path_note

  expect not render(Entries { ..short, rx_gain: 41.98 }).contains(short_path_note)
  expect budget.free_space_loss(Entries { ..short, length: 0.015 }) == 81.08
  expect not render(Entries { ..short, length: 0.015 }).contains(short_path_note)
}

test "the rain note starts where the printed outage leaves its model" {
  last_within = Entries { ..example_hop, power: 22.07 }
  first_beyond = Entries { ..example_hop, power: 22.08 }
  expect budget.rain_outage(last_within) == 316 and cautions(last_within) == []
  expect budget.rain_outage(first_beyond) == 315
  expect cautions(first_beyond) == [:rain_extrapolated(:least_outage)]
}

test "the rain note starts again above 1 % of a year" {
  last_within = Entries { ..example_hop, threshold: -42.38 }
  first_beyond = Entries { ..example_hop, threshold: -42.37 }
  expect budget.rain_outage(last_within) == 313_705 and cautions(last_within) == [:thin_margin]
  expect budget.rain_outage(first_beyond) == 316_246
  expect cautions(first_beyond) == [:rain_extrapolated(:most_outage), :thin_margin]
}

fn notes(entries: Entries) -> List<Text> {
  render(entries).lines().filter_map(line => line.strip_prefix("Note: ")).map(note => copy note)
}

const extrapolated = "the diversity improvement is extrapolated, since its model stops at"
const unused = "div-gain has no effect without a spacing."

test "the improvement gets a last note over 11 GHz, or else over 15 m" {
  within = Entries { ..long_hop, spacing: 15 }
  beyond = Entries { ..long_hop, spacing: 15.01 }
  expect printed(render(within), "Diversity improvement") == 22.70
  expect printed(render(beyond), "Diversity improvement") == 22.73
  expect notes(within) == notes(long_hop)
  expect notes(beyond) == notes(long_hop) + ["{extrapolated} 15 m."]
  expect notes(Entries { ..beyond, frequency: 11 }).last() == "{extrapolated} 15 m."
  expect notes(Entries { ..beyond, frequency: 11.001 }).last() == "{extrapolated} 11 GHz."
  expect notes(Entries { ..example_hop, spacing: 16 }) == ["{extrapolated} 11 GHz."]
}

test "that note needs diversity's rows and a fade margin" {
  expect notes(Entries { ..example_hop, spacing: 16, roughness: none }) == []
  expect notes(Entries { ..long_hop, spacing: 30, div_gain: 100, threshold: -41.67 })
    == ["the hop has no fade margin, so it counts as down all year."]
}

test "a div-gain without a spacing changes no figure, and always gets the very last note" {
  hop = each(
    Entries {},
    long_hop,
    example_hop,
    Entries { ..long_hop, threshold: 0 },
    Entries { ..example_hop, separation: 30, threshold: -50 },
  )
  expect render(Entries { ..hop, div_gain: 36 }) == "{render(hop)}Note: {unused}\n"
  expect not notes(Entries { ..hop, div_gain: 36, spacing: 12 }).has(unused)
}

fn printed(results: Str, label: Str) -> Db {
  row = results.lines().filter_map(line => line.strip_prefix(label)).first()
    else panic("{label} is printed")
  Db.read(row.trim().cut(' ').0.replace(",", "")) else panic("{label} is a number")
}

// The claims stop at the budget's figures, so this checks the same rules on what the user reads.
test "the printed figures keep the worksheet's rules" (
  power: Dbm,
  raised: Dbm,
  tx_gain: Gain,
  rx_feeder: Loss,
  frequency: Gigahertz,
  length: Kilometers,
  rain: RainRate,
  roughness: Roughness,
) {
  hop = Entries { ..example_hop, power, tx_gain, rx_feeder, frequency, length, rain, roughness }
  text = render(hop)
  level = power + tx_gain + 42 - 0.5 - rx_feeder - 1.5 - printed(text, "Path loss")
  expect printed(text, "Received level") == level
  expect printed(text, "Fade margin") == level + 75
  expect printed(render(Entries { ..hop, power: raised }), "Fade margin")
    == printed(text, "Fade margin") + (raised - power)

  by_rain = printed(text, "Rain outage")
  by_multipath = printed(text, "Multipath outage")
  combined = printed(text, "Combined outage")
  expect max(by_rain, by_multipath) <= combined <= min(by_rain + by_multipath, 31_536_000)
  expect text.contains("MEETS") == (combined <= printed(text, "Allowed outage"))
}

test "the printed figures keep the rules for diversity" (
  power: Dbm,
  spacing: Spacing?,
  div_gain: Gain?,
  separation: Separation?,
) {
  plain = Entries { ..each(example_hop, long_hop), power }
  (before, text) = (render(plain), render(Entries { ..plain, spacing, div_gain, separation }))
  for label in ["Received level", "Fade margin", "Rain outage"] {
    expect printed(text, label) == printed(before, label)
  }

  by_rain = printed(text, "Rain outage")
  by_multipath = printed(text, "Multipath outage")
  combined = printed(text, "Combined outage")
  expect by_multipath <= printed(before, "Multipath outage") <= by_multipath * 200
  expect combined <= printed(before, "Combined outage")
  expect max(by_rain, by_multipath) <= combined <= min(by_rain + by_multipath, 31_536_000)
  expect text.contains("Unprotected") == (spacing is not none or separation is not none)
}

test "the printed path loss is what free space and the air take, for any path" (
  frequency: Gigahertz,
  length: Kilometers,
) {
  text = render(Entries { frequency, length })
  (spreading, air) = (printed(text, "Free-space loss"), printed(text, "Air absorption"))
  expect printed(text, "Path loss") == spreading + air

  // Each is rounded to the nearest hundredth. The free-space constant has four decimal places.
  expect F64(spreading).is_near(radio_model.free_space_loss(F64(frequency), F64(length)), 0.00502)
  expect F64(air).is_near(radio_model.air_absorption(F64(frequency), F64(length)), 0.005000001)
}

test "a hop never meets its target if too little of its signal gets through the air" (
  power: Dbm,
  frequency: Gigahertz,
  length: Kilometers,
) {
  arriving = F64(power)
    + 38.5
    + 42
    - 0.5
    - 0.75
    - 1.5
    - radio_model.free_space_loss(F64(frequency), F64(length))
    - radio_model.air_absorption(F64(frequency), F64(length))

  // Rounding the two losses can add a hundredth of a decibel.
  if arriving < -75.0101 {
    hop = Entries { ..example_hop, power, frequency, length, rain: 0, target: 1 }
    expect render(hop).contains("\nMISSES ")
  }
}

test "a solution has the notes of the power that it prints, and not of the one that's entered" {
  expect render_solution(Entries { ..long_hop, power: each(30, 60, -200) }) == """
    The hop would meet the 99.999 % target at 48.50 dBm.
    Note: the rain outage is extrapolated, since its model stops at 315 s a year.

    """

  expect notes(Entries { ..example_hop, target: 99.95 }) == []
  expect render_solution(Entries { ..example_hop, target: 99.95 }) == """
    The hop would meet the 99.95 % target at -2.50 dBm.
    Note: the multipath outage may be too low, since its model needs a 15 dB margin.

    """

  expect render_solution(Entries { ..example_hop, length: 5 })
    == "The hop would meet the 99.995 % target at -5.00 dBm.\n"

  expect render_solution(Entries { ..example_hop, target: 0 }) == """
    The hop would meet the 0 % target at -200.00 dBm.
    Note: the hop has no fade margin, so it counts as down all year.

    """
}

test "if no power will do, that is all that the solution says" {
  div_gain: Gain? = each(none, 36)
  expect render_solution(Entries { ..example_hop, div_gain, target: 100 })
    == "No power up to 200 dBm would meet the 100 % target.\n"
  expect render_solution(Entries { ..example_hop, div_gain, frequency: 60, length: 20 })
    == "No power up to 200 dBm would meet the 99.995 % target.\n"
}

test "the results at a solution's power meet the target, with the same notes" (
  length: Kilometers,
  threshold: Dbm,
  target: Availability,
  spacing: Spacing?,
  div_gain: Gain?,
) {
  hop = Entries { ..each(example_hop, long_hop), length, threshold, target, spacing, div_gain }
  lines = render_solution(hop).lines().map(line => copy line)
  if lines[0].starts_with("No power ") {
    expect render(Entries { ..hop, power: 200 }).contains("\nMISSES ")
    return
  }

  (_, some(number)) = lines[0].trim_suffix(" dBm.").cut_text(" at ") else panic("it has a power")
  solved = hop.with_entry(:power, number) else panic("that power can be entered")
  (_, some(ending)) = render(solved).cut_text("\nMEETS ") else panic("it meets its target")
  expect ending.lines()[1..].join("\n") == lines[1..].join("\n")
}
