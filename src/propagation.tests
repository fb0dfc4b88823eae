import math { pi }
import ./radio_model { RainPath }

test "free-space loss is 20 log(4 pi d / wavelength)" {
  gigahertz = each(1.0, 6.175, 38.0, 300.0)
  kilometers = each(0.001, 1.0, 42.0, 1000.0)
  wavelength = 299_792_458.0 / (gigahertz * 1e9)
  expected = 20 * (4 * pi * kilometers * 1000 / wavelength).log10()
  expect free_space_loss(gigahertz, kilometers).is_near(expected, 0.00002)
}

fn is_close(actual: F64, expected: F64) -> Bool { actual.is_near(expected, expected * 0.0005) }

test "multipath outage, worked by hand" {
  expect is_close(multipath_fraction(6, 50, 1, 40), 1.125e-5)
  expect is_close(multipath_fraction(6, 50, 4, 30), 4.5e-4)
}

test "the rain coefficients match P.838's table" {
  (gigahertz, expected_k, expected_alpha) = each(
    (1.0, 0.0000259, 0.9691),
    (4.0, 0.0001071, 1.6009),
    (6.0, 0.0007056, 1.5900),
    (8.0, 0.004115, 1.3905),
    (10.0, 0.01217, 1.2571),
    (15.0, 0.04481, 1.1233),
    (20.0, 0.09164, 1.0568),
    (30.0, 0.2403, 0.9485),
    (40.0, 0.4431, 0.8673),
    (80.0, 1.1704, 0.7115),
    (100.0, 1.3671, 0.6815),
    (300.0, 1.6286, 0.6296),
  )
  (k, alpha) = rain_coefficients(gigahertz)
  expect is_close(k, expected_k)
  expect is_close(alpha, expected_alpha)
}

// These fades were worked out separately, by P.530's forward formula, for 1, 0.1, 0.01 and 0.001 %.
test "a margin equal to a rain fade gives that fade's share of the year" {
  (gigahertz, kilometers, rain_rate, fades) = each(
    (7.5, 40.0, 60.0, [1.449786, 4.896255, 12.864236, 26.294445]),
    (18.0, 10.0, 32.0, [1.983469, 7.154250, 18.919155, 36.680754]),
    (38.0, 0.2, 42.0, [0.528063, 2.024571, 5.386220, 9.943494]),
    (80.0, 2.0, 100.0, [5.127475, 20.748730, 55.494981, 98.104768]),
  )
  for index, share in [1e-2, 1e-3, 1e-4, 1e-5] {
    expect is_close(rain_fraction(gigahertz, kilometers, rain_rate, fades[index]), share)
  }
}

test "rain outage keeps falling past the end of P.530's curve, without a jump" {
  expect is_close(rain_fraction(18, 10, 32, 36.681), 1e-5)
  expect 0 < rain_fraction(18, 10, 32, 200) < rain_fraction(18, 10, 32, 100) < 1e-5
}

test "past its end, the rain outage is never less than P.530's curve would give" {
  path = RainPath { gigahertz: each(2.0, 18.0, 80.0, 300.0), kilometers: 10, rain_rate: 32 }
  percent = each(0.00099, 0.0009, 0.0005, 0.0003)
  margin = path.curve(percent)
  expect percent / 100 <= rain_fraction(path.gigahertz, 10, 32, margin) < 1e-5
}
