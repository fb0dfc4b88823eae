import math { pi }

test "free-space loss is 20 log(4 pi d / wavelength)" {
  gigahertz = each(1.0, 6.175, 38.0, 300.0)
  kilometers = each(0.001, 1.0, 42.0, 1000.0)
  wavelength = 299_792_458.0 / (gigahertz * 1e9)
  expected = 20 * (4 * pi * kilometers * 1000 / wavelength).log10()
  expect free_space_loss(gigahertz, kilometers).is_near(expected, 0.00002)
}
