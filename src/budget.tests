import ./examples { example_hop, long_hop }
import ./radio_model { Diversity, RainPath }
import ./units { Gain, Gigahertz, Kilometers, RainRate, Roughness, Separation, Spacing }
import ./units { Availability, Thousandths }

test "a hop's budget, worked by hand" {
  expect free_space_loss(example_hop) == 137.55
  expect air_absorption(example_hop) == 0.59
  expect path_loss(example_hop) == 138.14
  expect received_level(example_hop) == -40.39
  expect fade_margin(example_hop) == 34.61
}

test "the free-space loss is rounded to the nearest hundredth, over the whole range of paths" {
  expect free_space_loss(Entries { frequency: 1, length: 0.001 }) == 32.45
  expect free_space_loss(Entries { frequency: 300, length: 1000 }) == 201.99
}

test "what the air takes from a kilometer, on both sides of each of oxygen's bands" {
  cases: List<(Gigahertz, Db)> = [
    (1, 0.01),
    (23, 0.19),
    (57, 10.62),
    (57.001, 15.07),
    (62.999, 15.10),
    (63, 11.56),
    (80, 0.40),
    (300, 5.42),
  ]
  for (frequency, loss) in cases {
    expect air_absorption(Entries { frequency, length: 1 }) == loss
  }
}

test "the longest path, at water's strongest resonance" {
  hop = Entries { ..example_hop, frequency: 183.3, length: 1000 }
  expect air_absorption(hop) == 31_364.17
  expect path_loss(hop) == 31_561.88
  expect fade_margin(hop) == -31_389.13
}

test "the longest path's absorption is the model's, at every frequency that can be entered" {
  for megahertz in 1000..=300_000 {
    frequency = Gigahertz(Thousandths.units(megahertz))
    loss = air_absorption(Entries { frequency, length: 1000 }) else panic("the path is entered")
    expect F64(loss).is_near(radio_model.air_absorption(F64(frequency), 1000), 0.005000001)
  }
}

test "a figure waits only for the entries that it needs" {
  expect received_level(Entries { ..example_hop, threshold: none }) == -40.39
  expect fade_margin(Entries { ..example_hop, threshold: none }) is none
  expect received_level(Entries { ..example_hop, branching: none }) is none
}

test "a hop's outages, set against its target" {
  expect rain_outage(example_hop) == 408
  expect multipath_outage(example_hop) == 30
  expect combined_outage(example_hop) == 438
  expect verdict(example_hop) == :meets(1138)
  expect verdict(Entries { ..example_hop, target: 99.999 }) == :misses(123)
}

test "a climate with no rain has only multipath outage" {
  expect rain_outage(Entries { ..example_hop, rain: 0 }) == 0
  expect combined_outage(Entries { ..example_hop, rain: 0 }) == 30
}

test "a hop with no margin is down all year" {
  expect combined_outage(Entries { ..example_hop, rain: 0, threshold: -40.39 }) == outage.year
  expect combined_outage(Entries { ..example_hop, threshold: 0 }) == outage.year
}

test "every corner of the entries' ranges has a verdict" {
  corner = Entries {
    ..example_hop,
    frequency: each(1, 9.999, 10, 300),
    length: each(0.001, 60, 100, 1000),
    rain: each(0, 0.01, 1000),
    roughness: each(0.01, 100),
    spacing: each(none, 30),
    div_gain: each(-200, 200),
    separation: each(none, 500),
  }

  widest = Entries { ..corner, power: 200, tx_gain: 200, rx_gain: 200, threshold: -200 }
  expect verdict(widest) is not none
  if with_margin(corner, 0.01) is some(thinnest) {
    expect fade_margin(thinnest) == 0.01
    expect verdict(thinnest) is not none
  } else {
    expect combined_outage(widest) == outage.year
  }
}

test "more power never adds outage" (
  frequency: Gigahertz,
  length: Kilometers,
  rain: RainRate,
  roughness: Roughness,
  spacing: Spacing?,
  div_gain: Gain?,
  separation: Separation?,
) {
  // Only the larger gain gives a margin on many of the generated paths.
  tx_gain: Gain = each(38.5, 200)
  var worst_rain = outage.year, worst_multipath = outage.year, worst_diverse = outage.year
  for power in -100..=200 by 3 {
    hop = Entries { ..example_hop, frequency, length, rain, roughness, tx_gain, power: Dbm(power) }
    by_rain = rain_outage(hop) else panic("the worksheet is finished")
    by_multipath = multipath_outage(hop) else panic("the worksheet is finished")
    expect by_rain <= worst_rain and by_multipath <= worst_multipath
    worst_rain = by_rain
    worst_multipath = by_multipath

    diverse = multipath_outage(Entries { ..hop, spacing, div_gain, separation })
      else panic("the worksheet is finished")
    expect diverse <= worst_diverse
    worst_diverse = diverse
  }
}

test "with any diversity, more power never adds outage, even a hundredth at a time" (
  spacing: Spacing?,
  div_gain: Gain?,
  separation: Separation?,
) {
  // This goes from no margin, past where the outage drops below a year, to a 48 dB margin.
  var worst_multipath = outage.year, worst_combined = outage.year
  for hundredths in 0..5000 {
    hop = Entries { ..long_hop, spacing, div_gain, separation, power: Dbm(Db.units(hundredths)) }
    by_multipath = multipath_outage(hop) else panic("the worksheet is finished")
    combined = combined_outage(hop) else panic("the worksheet is finished")
    expect by_multipath <= worst_multipath and combined <= worst_combined
    worst_multipath = by_multipath
    worst_combined = combined
  }
}

type Margin = Db where 0.01 <= it <= 100

fn path_of(
  frequency: Gigahertz,
  length: Kilometers,
  rain: RainRate,
  roughness: Roughness,
) -> Entries {
  Entries { ..example_hop, frequency, length, rain, roughness }
}

// Returns the hop with its power, gains and threshold set so that it has this fade margin. Returns
// none if the air takes more than they can make up.
fn with_margin(hop: Entries, margin: Margin) -> Entries? {
  Entries { tx_feeder: some(tx), rx_feeder: some(rx), branching: some(branching), .. } =
    hop else panic("the losses are entered")
  needed = (path_loss(hop) else panic("the path is entered")) + tx + rx + branching + margin
  power = Dbm(min(needed, 200))
  tx_gain = Gain(min(needed - power, 200))
  rx_gain = Gain(min(needed - power - tx_gain, 200))
  Entries {
    ..hop,
    power,
    tx_gain,
    rx_gain,
    threshold: try Dbm.of(power + tx_gain + rx_gain - needed),
  }
}

// These were worked out by a separate program. The first four are under 315 s a year of rain, which
// is past the end of P.530's curve.
test "the outages of some typical hops, over several kinds of ground" {
  (path, margin, by_rain, by_multipath) = each(
    (path_of(18, 10, 32, 1), Margin(40), 213, 9),
    (path_of(18, 10, 32, 4), Margin(50), 78, 4),
    (path_of(6, 50, 42, 4), Margin(40), 1, 1420),
    (path_of(7.5, 40, 60, 0.25), Margin(35), 104, 180),
    (path_of(11, 25, 95, 2.5), Margin(38), 4416, 323),
    (path_of(38, 2, 42, 1), Margin(30), 1179, 2),
    (path_of(80, 1, 100, 4), Margin(45), 2063, 1),
  )
  hop = with_margin(path, margin) else panic("a typical hop can have that margin")
  expect fade_margin(hop) == margin
  expect rain_outage(hop) == by_rain
  expect multipath_outage(hop) == by_multipath
}

// Allows for the floats' own error, and for nothing else.
fn is_rounded_up(seconds: Seconds?, percent: F64) -> Bool {
  exact = percent * 315_360
  seconds is some(whole)
    and F64(whole) >= exact * (1 - 1e-9)
    and F64(whole - 1) < exact * (1 + 1e-9)
}

fn expect_the_models_figures(
  frequency: Gigahertz,
  length: Kilometers,
  rain: RainRate,
  roughness: Roughness,
  margin: Margin,
) {
  entered = path_of(frequency, length, rain, roughness)
  (gigahertz, kilometers) = (F64(frequency), F64(length))

  // The loss is rounded to the nearest hundredth, from a constant that has four decimal places.
  loss = free_space_loss(entered) else panic("the path is entered")
  expect F64(loss).is_near(radio_model.free_space_loss(gigahertz, kilometers), 0.00502)

  // Where the air rules that margin out, the formulas are still compared, by calling them directly.
  (by_rain, by_multipath) = if with_margin(entered, margin) is some(hop) {
    (rain_outage(hop), multipath_outage(hop))
  } else {
    wet = propagation.rain_fraction(gigahertz, kilometers, F64(rain), F64(margin))
    faded = propagation.multipath_fraction(gigahertz, kilometers, F64(roughness), F64(margin))
    (some(outage.from_fraction_of_year(wet)), some(outage.from_fraction_of_year(faded)))
  }

  path = RainPath { gigahertz, kilometers, rain_rate: F64(rain) }
  expect is_rounded_up(by_rain, path.outage_percent(F64(margin)))
  expect is_rounded_up(
    by_multipath,
    radio_model.multipath_percent(gigahertz, kilometers, F64(roughness), F64(margin)),
  )
}

test "the figures match a plain model, for any path" (
  frequency: Gigahertz,
  length: Kilometers,
  rain: RainRate,
  roughness: Roughness,
  margin: Margin,
) {
  expect_the_models_figures(frequency, length, rain, roughness, margin)
}

// Generated paths are mostly down for a second or all year, which hides a wrong formula.
test "the figures match a plain model, for likely paths" {
  frequencies: List<Gigahertz> = [2, 6.175, 9.999, 10, 10.5, 23, 80, 150]
  lengths: List<Kilometers> = [0.35, 4.125, 30, 95]
  climates: List<(RainRate, Roughness)> = [(0.75, 0.25), (32, 1), (63.25, 4), (145, 12.5)]
  margins: List<Margin> = [0.01, 3.33, 14.99, 35.2, 61]
  for frequency in frequencies {
    for length in lengths {
      for (rain, roughness) in climates {
        for margin in margins {
          expect_the_models_figures(frequency, length, rain, roughness, margin)
        }
      }
    }
  }
}

test "the long hop's outages with each kind of diversity" {
  cases: List<(Entries, Improvement, Seconds)> = [
    (Entries { ..long_hop, spacing: 12 }, 14.53, 1477),
    (Entries { ..long_hop, spacing: 12, power: 35 }, 45.94, 148),
    (Entries { ..long_hop, spacing: 12, power: 45 }, 200, 4),
    (Entries { ..long_hop, spacing: 12, div_gain: 36 }, 7.28, 2947),
    (Entries { ..long_hop, spacing: 12, div_gain: 42 }, 28.99, 741),
    (Entries { ..long_hop, separation: 29.65 }, 1, 21_454),
    (Entries { ..long_hop, separation: 296.5 }, 8.47, 2533),
    (Entries { ..long_hop, separation: 296.5, div_gain: 42 }, 8.47, 2533),
    (Entries { ..long_hop, separation: 296.5, spacing: 12 }, 23, 933),
    (Entries { ..long_hop, spacing: 30, div_gain: 100, threshold: -41.67 }, 1, outage.year),
  ]
  for (hop, improvement, by_multipath) in cases {
    expect diversity_improvement(hop) == improvement
    expect multipath_outage(hop) == by_multipath
  }
}

// At 6.175 GHz and 10 m, with a 30 dB margin, the improvement is exactly 741 over the length.
test "an improvement that is exactly between two hundredths goes up" {
  cases: List<(Kilometers, Improvement)> = [(8, 92.63), (24, 30.88), (40, 18.53), (200, 3.71)]
  for (length, improvement) in cases {
    hop = with_margin(Entries { ..long_hop, length, spacing: 10 }, 30) else panic("it's in reach")
    expect diversity_improvement(hop) == improvement
  }
}

fn expect_the_models_improvement(hop: Entries, margin: Margin) {
  improvement = diversity_improvement(hop) else {
    expect hop.spacing is none and hop.separation is none
    return
  }

  Entries { frequency: some(frequency), length: some(length), rx_gain: some(rx_gain), .. } =
    hop else panic("the worksheet is finished")
  model = Diversity {
    spacing: hop.spacing.map(meters => F64(meters)) else 0,
    extra_gain: hop.div_gain.map(gain => F64(gain) - F64(rx_gain)) else 0,
    separation: hop.separation.map(megahertz => F64(megahertz)) else 0,
  }

  exact = model.improvement(F64(frequency), F64(length), F64(margin))
  expect F64(improvement).is_near(exact, 0.005000001)
}

test "the improvement matches a plain model, for any path" (
  frequency: Gigahertz,
  length: Kilometers,
  spacing: Spacing?,
  div_gain: Gain?,
  separation: Separation?,
  margin: Margin,
) {
  path = Entries { ..long_hop, frequency, length, spacing, div_gain, separation }
  expect_the_models_improvement(with_margin(path, margin) else return, margin)
}

// Generated paths mostly have an improvement of 1 or 200, which hides a wrong formula.
test "the improvement matches a plain model, for likely paths" {
  path = Entries {
    ..long_hop,
    frequency: each(2, 6.175, 13),
    length: each(12.5, 95),
    spacing: each(none, 0.5, 9.25),
    separation: each(none, 29.65, 500),
  }

  margins: List<Margin> = [0.01, 14.99, 27.3, 38]
  for margin in margins {
    hop = with_margin(path, margin) else panic("a likely path can have that margin")
    expect_the_models_improvement(hop, margin)
    expect_the_models_improvement(Entries { ..hop, div_gain: -3.5 }, margin)
  }
}

fn is_within_allowance(hop: Entries, power: Dbm) -> Bool {
  down = combined_outage(Entries { ..hop, power }) else panic("the worksheet is finished")
  down <= outage.allowance(hop.target else panic("the worksheet is finished"))
}

// The power that a hop needs, found by trying every one that can be entered.
fn needed_power(hop: Entries) -> Dbm? {
  for hundredths in -20_000..=20_000 {
    power = Dbm(Db.units(hundredths))
    if is_within_allowance(hop, power) { return power }
  }

  none
}

test "the power that a hop needs is rounded up, since it misses at the half decibel below" {
  cases: List<(Entries, Dbm?, Dbm?)> = [
    (long_hop, 48.35, 48.5),
    (Entries { ..long_hop, spacing: 12 }, 33.38, 33.5),
    (Entries { ..long_hop, spacing: 15 }, 32.41, 32.5),
    (Entries { ..long_hop, threshold: -70.1 }, 48.25, 48.5),
    (Entries { ..long_hop, threshold: -70.11 }, 48.24, 48.5),
    (Entries { ..long_hop, threshold: -70.25 }, 48.1, 48.5),
    (Entries { ..long_hop, threshold: -70.34 }, 48.01, 48.5),
    (Entries { ..long_hop, threshold: -70.35 }, 48, 48),
    (Entries { ..example_hop, target: 99.95 }, -2.68, -2.5),
    (Entries { ..example_hop, length: 5 }, -5.22, -5),
    (Entries { ..example_hop, length: 5, threshold: -75.04 }, -5.26, -5),
    (Entries { ..example_hop, target: 100 }, none, none),
    (Entries { ..example_hop, frequency: 60, length: 20 }, none, none),
    (Entries { ..example_hop, target: 0 }, -200, -200),
    (Entries { ..long_hop, threshold: 81.65 }, 200, 200),
    (Entries { ..long_hop, threshold: 81.66 }, none, none),
  ]
  for (hop, needed, given) in cases {
    expect needed_power(hop) == needed
    expect lowest_power(hop) == given
    if given is some(power) and Dbm.of(power - 0.5) is some(below) {
      expect verdict(Entries { ..hop, power: below }) is some(:misses(_))
    }
  }
}

// The needed power, rounded up to a half decibel.
fn modeled_power(hop: Entries) -> Dbm? {
  Dbm(Db.units((try needed_power(hop)).units.ceil_div(50) * 50))
}

type LikelyPath { frequency: Gigahertz, length: Kilometers } where frequency <= 40 and length <= 100

test "the lowest power matches a plain model, whatever power is entered" (
  path: LikelyPath,
  rain: RainRate,
  roughness: Roughness,
  target: Availability,
  spacing: Spacing?,
  separation: Separation?,
  power: Dbm,
) {
  hop = Entries { ..path_of(path.frequency, path.length, rain, roughness), spacing, separation }
  for wanted in [target, 99.999] {
    expect lowest_power(Entries { ..hop, target: wanted, power })
      == modeled_power(Entries { ..hop, target: wanted })
  }
}
