test "a fraction of the year is rounded up, and stops at a year" {
  expect from_fraction_of_year(0) == 0
  expect from_fraction_of_year(1e-30) == 1
  expect from_fraction_of_year(0.0001) == 3154
  expect from_fraction_of_year(each(1.0, 1e9)) == year
}

test "time that is lost to both causes counts once" {
  expect combine(300, 20) == 320
  expect combine(year / 2, year / 2) == year / 4 * 3
  expect combine(year, each(0, 1, year)) == year
}

test "five nines allows 315 seconds" {
  expect judge(300, 99.999) == :meets(15)
  expect judge(315, 99.999) == :meets(0)
  expect judge(316, 99.999) == :misses(1)
  expect availability(315) == 99.999
  expect availability(316) == 99.99899
}

test "the targets at the ends of the range" {
  expect judge(0, 100) == :meets(0)
  expect judge(1, 100) == :misses(1)
  expect judge(year, 0) == :meets(0)
}

test "an improvement is kept between 1 and 200, and rounded to the nearest hundredth" {
  expect to_improvement(each(0.0, 0.85, 1.004)) == 1
  expect to_improvement(14.534999) == 14.53
  expect to_improvement(14.535001) == 14.54
  expect to_improvement(each(199.996, 200.01, 1e150)) == 200
}

test "a protected outage is rounded up, and is only zero if it was already" {
  expect protect(1453, 14.53) == 100
  expect protect(1454, 14.53) == 101
  expect protect(1, 200) == 1
  expect protect(0, 200) == 0
  expect protect(year, 1) == year
}
