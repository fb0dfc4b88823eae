// The figures that follow from the entries. Each is none until the entries that it needs are made.
import ./entries { Entries }
import ./propagation
import ./units { Db, Dbm }

// The entries' ranges keep the free-space loss between 32 and 202 dB.
pub type PathLoss = Db where 0 <= it <= 250

// This is the only decibel figure that is rounded, so the rest add up exactly as they are printed.
pub fn path_loss(entries: Entries) -> PathLoss? {
  claim (result is none) == (entries.frequency is none or entries.length is none)

  loss = propagation.free_space_loss(F64(try entries.frequency), F64(try entries.length))
  rounded = Db.from_float(loss, :half_up) else panic("the path loss is finite")
  PathLoss.of(rounded) else panic("the entries' ranges bound the path loss")
}

pub fn received_level(entries: Entries) -> Db? {
  claim match (entries, path_loss(entries)) {
    (
      Entries {
        power: some(power),
        tx_gain: some(tx_gain),
        rx_gain: some(rx_gain),
        tx_feeder: some(tx_feeder),
        rx_feeder: some(rx_feeder),
        branching: some(branching),
        ..,
      },
      some(path),
    ) => result == power + tx_gain + rx_gain - tx_feeder - rx_feeder - branching - path
    else => result is none
  }

  gains = (try entries.tx_gain) + (try entries.rx_gain)
  losses = (try entries.tx_feeder) + (try entries.rx_feeder) + (try entries.branching)
  (try entries.power) + gains - losses - (try path_loss(entries))
}

pub fn fade_margin(entries: Entries) -> Db? {
  // A fade of exactly the margin takes the received level to the threshold.
  claim match (received_level(entries), entries.threshold) {
    (some(level), some(threshold)) => result is some(margin) and level - margin == threshold
    else => result is none
  }

  (try received_level(entries)) - (try entries.threshold)
}

// Changing the transmit power by some amount changes the fade margin by exactly that amount.
pub proof fn margin_follows_power(entries: Entries, power: Dbm) {
  claim if entries.power is some(before) and fade_margin(entries) is some(margin) {
    fade_margin(Entries { ..entries, power }) == margin + (power - before)
  }
}
