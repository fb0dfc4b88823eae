// The radio formulas. This is the only module that works in floating point.

// The free-space loss in dB, from ITU-R P.525.
pub fn free_space_loss(gigahertz: F64, kilometers: F64) -> F64 {
  92.4478 + 20 * (gigahertz * kilometers).log10()
}

// What oxygen and water vapor absorb, in dB. This is an approximation for sea level, 15 °C and
// 7.5 g/m³ of water vapor.
pub fn air_absorption(gigahertz: F64, kilometers: F64) -> F64 {
  kilometers * (oxygen_per_kilometer(gigahertz) + water_per_kilometer(gigahertz))
}

fn oxygen_per_kilometer(gigahertz: F64) -> F64 {
  if gigahertz <= 57 {
    peaks = peak(gigahertz, 6.09, 0, 0.227) + peak(gigahertz, 4.81, 57, 1.5)
    (0.00719 + peaks) * gigahertz.powi(2) / 1000
  } else if gigahertz < 63 {
    14.9
  } else {
    peaks = peak(gigahertz, 0.265, 63, 1.59) + peak(gigahertz, 0.028, 118, 1.47)
    (3.79e-7 * gigahertz + peaks) * (gigahertz + 198).powi(2) / 1000
  }
}

fn water_per_kilometer(gigahertz: F64) -> F64 {
  peaks = peak(gigahertz, 3.6, 22.2, 8.5)
    + peak(gigahertz, 10.6, 183.3, 9)
    + peak(gigahertz, 8.9, 325.4, 26.3)
  (0.06575 + peaks) * gigahertz.powi(2) * 0.00075
}

// A gas absorbs most around each frequency at which it resonates.
fn peak(gigahertz: F64, strength: F64, center: F64, spread: F64) -> F64 {
  strength / ((gigahertz - center).powi(2) + spread)
}

// The fraction of the year in which multipath fades the signal by more than `margin` dB, by the
// Barnett-Vigants formula.
pub fn multipath_fraction(gigahertz: F64, kilometers: F64, roughness: F64, margin: F64) -> F64 {
  climate = 0.25  // A temperate inland path has about three months of fading in a year.
  6e-7 * climate * roughness * gigahertz * kilometers.powi(3) * F64(10).pow(-margin / 10)
}

// Vigants' improvement from a second antenna, `meters` from the first. `margin` is the fade margin
// in dB that the second antenna has.
pub fn space_improvement(gigahertz: F64, kilometers: F64, meters: F64, margin: F64) -> F64 {
  0.0012 * gigahertz * meters.powi(2) * F64(10).pow(margin / 10) / kilometers
}

// Vigants' improvement from a second channel, `megahertz` from the first.
pub fn frequency_improvement(gigahertz: F64, kilometers: F64, megahertz: F64, margin: F64) -> F64 {
  0.08 * megahertz * F64(10).pow(margin / 10) / (gigahertz.powi(2) * kilometers)
}

// ITU-R P.838-3 gives its coefficients as a line plus some bell curves, over log10 of the
// frequency.
data Bell { height: F64, center: F64, width: F64 }

const log_k_bells: List<Bell> = [
  Bell { height: -5.33980, center: -0.10008, width: 1.13098 },
  Bell { height: -0.35351, center: 1.26970, width: 0.45400 },
  Bell { height: -0.23789, center: 0.86036, width: 0.15354 },
  Bell { height: -0.94158, center: 0.64552, width: 0.16817 },
]

const alpha_bells: List<Bell> = [
  Bell { height: -0.14318, center: 1.82442, width: -0.55187 },
  Bell { height: 0.29591, center: 0.77564, width: 0.19822 },
  Bell { height: 0.32177, center: 0.63773, width: 0.13164 },
  Bell { height: -5.37610, center: -0.96230, width: 1.47828 },
  Bell { height: 16.1721, center: -3.29980, width: 3.43990 },
]

fn sum_of_bells(bells: [Bell], x: F64) -> F64 {
  bells.sum(bell => bell.height * (-((x - bell.center) / bell.width).powi(2)).exp())
}

// Returns k and alpha for horizontal polarization. Rain of R mm/h takes k * R^alpha dB per km.
fn rain_coefficients(gigahertz: F64) -> (F64, F64) {
  x = gigahertz.log10()
  log_k = sum_of_bells(log_k_bells, x) - 0.18961 * x + 0.71147
  alpha = sum_of_bells(alpha_bells, x) + 0.67849 * x - 1.95537
  (F64(10).pow(log_k), alpha)
}

// The rain fade in dB that is exceeded for 0.01 % of the year, from ITU-R P.530-17, section 2.4.1.
fn reference_rain_fade(gigahertz: F64, kilometers: F64, rain_rate: F64) -> F64 {
  (k, alpha) = rain_coefficients(gigahertz)

  // Heavy rain covers only part of a long path, so the length is scaled, by at most 2.5.
  divisor = 0.477 * kilometers.pow(0.633) * rain_rate.pow(0.073 * alpha) * gigahertz.pow(0.123)
    - 10.579 * (1 - (-0.024 * kilometers).exp())
  k * rain_rate.pow(alpha) * kilometers / max(divisor, 0.4)
}

// The fraction of the year in which rain fades the signal by more than `margin` dB.
//
// P.530 gives the fade that is exceeded for p percent of the year, from 0.001 to 1, as the
// reference fade times c1 * p^-(c2 + c3 * log10(p)). This solves that for p.
pub fn rain_fraction(gigahertz: F64, kilometers: F64, rain_rate: F64, margin: F64) -> F64 {
  require margin > 0

  if rain_rate == 0 { return 0 }

  c0 = if gigahertz < 10 { 0.12 } else { 0.12 + 0.4 * (gigahertz / 10).log10().pow(0.8) }
  c1 = F64(0.07).pow(c0) * F64(0.12).pow(1 - c0)
  c2 = 0.855 * c0 + 0.546 * (1 - c0)
  c3 = 0.139 * c0 + 0.043 * (1 - c0)

  // With x = log10(p), the curve is depth = -(c2 * x + c3 * x^2), and it ends at x = -3.
  depth = (margin / (c1 * reference_rain_fade(gigahertz, kilometers, rain_rate))).log10()
  last_depth = 3 * c2 - 9 * c3
  log_percent = if depth <= last_depth {
    ((c2 * c2 - 4 * c3 * depth).sqrt() - c2) / (2 * c3)
  } else {
    // Past its end the parabola turns back, and has no answer for a large margin. Its tangent
    // always has one, and errs toward more outage.
    -3 - (depth - last_depth) / (c2 - 6 * c3)
  }

  F64(10).pow(log_percent) / 100
}
