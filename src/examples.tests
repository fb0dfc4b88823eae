// Hops that several modules' tests use.
import ./entries { Entries }

pub const example_hop = Entries {
  power: 20,
  tx_gain: 38.5,
  rx_gain: 42,
  tx_feeder: 0.5,
  rx_feeder: 0.75,
  branching: 1.5,
  frequency: 18,
  length: 10,
  threshold: -75,
  rain: 32,
  roughness: 1,
  target: 99.995,
}

// Over water, where it misses its target without diversity.
pub const long_hop = Entries {
  power: 30,
  tx_gain: 39,
  rx_gain: 39,
  tx_feeder: 2,
  rx_feeder: 2,
  branching: 3,
  frequency: 6.175,
  length: 50,
  threshold: -70,
  rain: 42,
  roughness: 4,
  target: 99.999,
}
