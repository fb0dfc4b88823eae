// A slow, plain version of the radio formulas that NOTES.md names. It shares no code or constant
// with src/propagation.stet, and finds the rain outage by searching P.530's forward formula, where
// that module solves it.
import math { pi }

pub fn free_space_loss(gigahertz: F64, kilometers: F64) -> F64 {
  wavelength = 299_792_458.0 / (gigahertz * 1e9)
  20 * (4 * pi * kilometers * 1000 / wavelength).log10()
}

pub fn air_absorption(f: F64, kilometers: F64) -> F64 {
  var oxygen = 14.9
  if f <= 57 {
    oxygen = (0.00719 + 6.09 / (f * f + 0.227) + 4.81 / ((f - 57) * (f - 57) + 1.5)) * f * f / 1000
  }

  if f >= 63 {
    lines = 0.265 / ((f - 63) * (f - 63) + 1.59) + 0.028 / ((f - 118) * (f - 118) + 1.47)
    oxygen = (0.000000379 * f + lines) * (f + 198) * (f + 198) / 1000
  }

  water = 0.06575
    + 3.6 / ((f - 22.2) * (f - 22.2) + 8.5)
    + 10.6 / ((f - 183.3) * (f - 183.3) + 9)
    + 8.9 / ((f - 325.4) * (f - 325.4) + 26.3)
  kilometers * (oxygen + water * f * f * 0.00075)
}

pub fn multipath_percent(gigahertz: F64, kilometers: F64, roughness: F64, margin: F64) -> F64 {
  cube = kilometers * kilometers * kilometers
  min(6e-5 * roughness / 4 * gigahertz * cube / F64(10).pow(margin / 10), 100)
}

// `extra_gain` is the second antenna's gain less the first's. A spacing or a separation of 0 is
// off.
pub data Diversity { spacing: F64, extra_gain: F64, separation: F64 }

pub fn Diversity.improvement(self, f: F64, d: F64, margin: F64) -> F64 {
  space = 0.0012 * f * @spacing * @spacing * F64(10).pow(@extra_gain / 10)
  frequency = 0.08 * @separation / (f * f)
  max(1, min((space + frequency) * F64(10).pow(margin / 10) / d, 200))
}

pub data RainPath { gigahertz: F64, kilometers: F64, rain_rate: F64 }

// The fade in dB that is exceeded for this percentage of the year, by P.530's own curve.
pub fn RainPath.curve(self, percent: F64) -> F64 {
  x = @gigahertz.log10()
  log_k = bell(x, -5.33980, -0.10008, 1.13098)
    + bell(x, -0.35351, 1.26970, 0.45400)
    + bell(x, -0.23789, 0.86036, 0.15354)
    + bell(x, -0.94158, 0.64552, 0.16817)
    - 0.18961 * x
    + 0.71147
  alpha = bell(x, -0.14318, 1.82442, -0.55187)
    + bell(x, 0.29591, 0.77564, 0.19822)
    + bell(x, 0.32177, 0.63773, 0.13164)
    + bell(x, -5.37610, -0.96230, 1.47828)
    + bell(x, 16.1721, -3.29980, 3.43990)
    + 0.67849 * x
    - 1.95537
  per_kilometer = F64(10).pow(log_k) * @rain_rate.pow(alpha)

  growth = 0.477 * @kilometers.pow(0.633) * @rain_rate.pow(0.073 * alpha) * @gigahertz.pow(0.123)
  divisor = growth - 10.579 * (1 - (-0.024 * @kilometers).exp())
  rainy_kilometers = @kilometers * if divisor < 0.4 { 2.5 } else { 1 / divisor }

  c0 = 0.12 + if @gigahertz >= 10 { 0.4 * (x - 1).pow(0.8) } else { 0 }
  c1 = 0.12 * F64(0.07 / 0.12).pow(c0)
  c2 = 0.546 + (0.855 - 0.546) * c0
  c3 = 0.043 + (0.139 - 0.043) * c0
  per_kilometer * rainy_kilometers * c1 * percent.pow(-(c2 + c3 * percent.log10()))
}

fn bell(x: F64, height: F64, center: F64, width: F64) -> F64 {
  height / ((x - center) * (x - center) / (width * width)).exp()
}

// The same, but below 0.001 % it goes straight on, as drawn on logarithmic axes. On those the curve
// is a parabola, so the chord between two points on either side of its end has the tangent's slope.
fn RainPath.fade(self, percent: F64) -> F64 {
  if percent >= 0.001 { return @curve(percent) }

  slope = (@curve(0.01) / @curve(0.0001)).log10() / 2
  @curve(0.001) * (percent / 0.001).pow(slope)
}

pub fn RainPath.outage_percent(self, margin: F64) -> F64 {
  if @rain_rate == 0 { return 0 }

  var low = 1e-150, high = 100.0
  for _ in 0..64 {
    middle = (low * high).sqrt()
    if @fade(middle) > margin { low = middle } else { high = middle }
  }

  high
}
