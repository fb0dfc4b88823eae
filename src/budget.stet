// The figures that follow from the entries. Each is none until the entries that it needs are made.
import ./entries { Entries }
import ./outage { Improvement, Seconds, Verdict }
import ./propagation
import ./units { Db, Dbm }

// The entries' ranges keep the free-space loss between 32 and 202 dB, and the air takes under 32 dB
// from each kilometer.
pub type FreeSpaceLoss = Db where 0 <= it <= 250
pub type AirAbsorption = Db where 0 <= it <= 32_000

pub fn free_space_loss(entries: Entries) -> FreeSpaceLoss? {
  claim (result is none) == (entries.frequency is none or entries.length is none)

  loss = propagation.free_space_loss(F64(try entries.frequency), F64(try entries.length))
  FreeSpaceLoss.of(rounded(loss)) else panic("the entries' ranges bound the free-space loss")
}

pub fn air_absorption(entries: Entries) -> AirAbsorption? {
  claim (result is none) == (entries.frequency is none or entries.length is none)

  loss = propagation.air_absorption(F64(try entries.frequency), F64(try entries.length))
  AirAbsorption.of(rounded(loss)) else panic("the entries' ranges bound the air absorption")
}

// Only those two decibel figures are rounded, so the rest add up exactly as they are printed.
fn rounded(loss: F64) -> Db {
  Db.from_float(loss, :half_up) else panic("the loss is finite")
}

pub fn path_loss(entries: Entries) -> Db? {
  claim match (free_space_loss(entries), air_absorption(entries)) {
    (some(free_space), some(air)) => result == free_space + air
    else => result is none
  }

  (try free_space_loss(entries)) + (try air_absorption(entries))
}

pub fn antenna_gains(entries: Entries) -> Db? { (try entries.tx_gain) + (try entries.rx_gain) }

pub fn received_level(entries: Entries) -> Db? {
  claim match (entries, path_loss(entries)) {
    (
      Entries {
        power: some(power),
        tx_gain: some(tx_gain),
        rx_gain: some(rx_gain),
        tx_feeder: some(tx_feeder),
        rx_feeder: some(rx_feeder),
        branching: some(branching),
        ..,
      },
      some(path),
    ) => result == power + tx_gain + rx_gain - tx_feeder - rx_feeder - branching - path
    else => result is none
  }

  gains = try antenna_gains(entries)
  losses = (try entries.tx_feeder) + (try entries.rx_feeder) + (try entries.branching)
  (try entries.power) + gains - losses - (try path_loss(entries))
}

pub fn fade_margin(entries: Entries) -> Db? {
  // A fade of exactly the margin takes the received level to the threshold.
  claim match (received_level(entries), entries.threshold) {
    (some(level), some(threshold)) => result is some(margin) and level - margin == threshold
    else => result is none
  }

  (try received_level(entries)) - (try entries.threshold)
}

// Changing the transmit power by some amount changes the fade margin by exactly that amount.
pub proof fn margin_follows_power(entries: Entries, power: Dbm) {
  claim if entries.power is some(before) and fade_margin(entries) is some(margin) {
    fade_margin(Entries { ..entries, power }) == margin + (power - before)
  }
}

// A hop with no margin is below its threshold, or taken there by the least fade of either kind.
pub fn is_always_down(margin: Db) -> Bool { margin <= 0 }

pub fn rain_outage(entries: Entries) -> Seconds? {
  claim (result is none) == (fade_margin(entries) is none or entries.rain is none)
  claim if result is some(down) and fade_margin(entries) is some(left) and left <= 0 {
    down == 31_536_000
  }

  margin = try fade_margin(entries)
  rain_rate = F64(try entries.rain)
  if is_always_down(margin) { return outage.year }

  gigahertz = F64(try entries.frequency)
  kilometers = F64(try entries.length)
  fraction = propagation.rain_fraction(gigahertz, kilometers, rain_rate, F64(margin))
  outage.from_fraction_of_year(fraction)
}

pub fn unprotected_multipath(entries: Entries) -> Seconds? {
  claim (result is none) == (fade_margin(entries) is none or entries.roughness is none)
  claim if result is some(down) and fade_margin(entries) is some(left) and left <= 0 {
    down == 31_536_000
  }

  margin = try fade_margin(entries)
  roughness = F64(try entries.roughness)
  if is_always_down(margin) { return outage.year }

  gigahertz = F64(try entries.frequency)
  kilometers = F64(try entries.length)
  fraction = propagation.multipath_fraction(gigahertz, kilometers, roughness, F64(margin))
  outage.from_fraction_of_year(fraction)
}

// A div-gain by itself is no second antenna.
pub fn has_diversity(entries: Entries) -> Bool {
  entries.spacing is not none or entries.separation is not none
}

// This waits for the multipath outage that it divides.
pub fn diversity_improvement(entries: Entries) -> Improvement? {
  claim (result is none)
    == (fade_margin(entries) is none
      or entries.roughness is none
      or entries.spacing is none and entries.separation is none)
  claim if result is some(times) and fade_margin(entries) is some(left) and left <= 0 { times == 1 }

  if not has_diversity(entries) or entries.roughness is none { return none }
  margin = try fade_margin(entries)
  if is_always_down(margin) { return 1 }

  gigahertz = F64(try entries.frequency)
  kilometers = F64(try entries.length)
  var sum = 0.0
  if entries.spacing is some(spacing) {
    rx_gain = try entries.rx_gain
    second_margin = margin + (entries.div_gain else rx_gain) - rx_gain
    sum += propagation.space_improvement(gigahertz, kilometers, F64(spacing), F64(second_margin))
  }

  if entries.separation is some(separation) {
    sum += propagation.frequency_improvement(gigahertz, kilometers, F64(separation), F64(margin))
  }

  outage.to_improvement(sum)
}

pub fn multipath_outage(entries: Entries) -> Seconds? {
  claim (result is none) == (fade_margin(entries) is none or entries.roughness is none)
  claim if result is some(down) and fade_margin(entries) is some(left) and left <= 0 {
    down == 31_536_000
  }

  claim match (unprotected_multipath(entries), diversity_improvement(entries)) {
    (some(unprotected), some(times)) => result == outage.protect(unprotected, times)
    (unprotected, _) => result == unprotected
  }

  unprotected = try unprotected_multipath(entries)
  improvement = diversity_improvement(entries) else return unprotected
  outage.protect(unprotected, improvement)
}

pub fn combined_outage(entries: Entries) -> Seconds? {
  claim match (rain_outage(entries), multipath_outage(entries)) {
    (some(rain), some(multipath)) => {
      result is some(both)
        and both == outage.combine(rain, multipath)
        and max(rain, multipath) <= both <= min(rain + multipath, 31_536_000)
    }
    else => result is none
  }

  outage.combine(try rain_outage(entries), try multipath_outage(entries))
}

pub fn verdict(entries: Entries) -> Verdict? {
  // The verdict goes by the combined outage.
  claim match (combined_outage(entries), entries.target) {
    (some(down), some(target)) => {
      result is some(found)
        and found == outage.judge(down, target)
        and (found is :meets(_)) == (outage.availability(down) >= target)
    }
    else => result is none
  }

  // A hop that is below its threshold in clear air never passes, unless the target is 0 %.
  claim if result is some(:meets(_)) and entries.target != 0 {
    received_level(entries) is some(level)
      and entries.threshold is some(threshold)
      and level > threshold
  }

  outage.judge(try combined_outage(entries), try entries.target)
}

fn meets_target_at(entries: Entries, power: Dbm) -> Bool {
  verdict(Entries { ..entries, power }) is some(:meets(_))
}

// Radios are set in half decibels. This is the lowest such power at which the hop meets its target,
// or none if there isn't one. So it is the power that the hop needs, rounded up: at the half
// decibel below that, however near it is, the hop misses its target.
pub fn lowest_power(entries: Entries) -> Dbm? {
  claim if result is some(power) { power.units % 50 == 0 and meets_target_at(entries, power) }

  // No half decibel that would do is passed over.
  claim every power: Dbm {
    if power.units % 50 == 0 and meets_target_at(entries, power) {
      result is some(lowest) and lowest <= power
    }
  }

  // Whoever sets the radio to this power has a hop that is up for as long as the target asks.
  claim if result is some(power) {
    combined_outage(Entries { ..entries, power }) is some(down)
      and entries.target is some(target)
      and outage.is_up_for(down, target)
  }

  for halves in -400..=400 {
    power = Dbm(Db.units(halves * 50))
    if meets_target_at(entries, power) { return power }
  }

  none
}

pub proof fn lowest_power_ignores_entered_power(entries: Entries, power: Dbm?) {
  claim lowest_power(Entries { ..entries, power }) == lowest_power(entries)
}

// Compares a hop with the same hop with no diversity.
pub proof fn diversity_only_cuts_multipath(hop: Entries) {
  spec plain = Entries { ..hop, spacing: none, div_gain: none, separation: none }
  claim received_level(hop) == received_level(plain)
  claim fade_margin(hop) == fade_margin(plain)
  claim rain_outage(hop) == rain_outage(plain)
  claim unprotected_multipath(hop) == multipath_outage(plain)

  // It never adds outage, and never divides the multipath outage by more than 200.
  claim if multipath_outage(plain) is some(before) and multipath_outage(hop) is some(after) {
    after <= before <= 200 * after
  }

  claim if combined_outage(plain) is some(before) and combined_outage(hop) is some(after) {
    after <= before
  }
}
