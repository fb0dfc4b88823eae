test "a fraction of the year is rounded up, and stops at a year" {
  expect from_fraction_of_year(0) == 0
  expect from_fraction_of_year(1e-30) == 1
  expect from_fraction_of_year(0.0001) == 3154
  expect from_fraction_of_year(each(1.0, 1e9)) == year
}

test "time that is lost to both causes counts once" {
  expect combine(300, 20) == 320
  expect combine(year / 2, year / 2) == year / 4 * 3
  expect combine(year, each(0, 1, year)) == year
}

test "five nines allows 315 seconds" {
  expect judge(300, 99.999) == :meets(15)
  expect judge(315, 99.999) == :meets(0)
  expect judge(316, 99.999) == :misses(1)
  expect availability(315) == 99.999
  expect availability(316) == 99.99899
}

test "the targets at the ends of the range" {
  expect judge(0, 100) == :meets(0)
  expect judge(1, 100) == :misses(1)
  expect judge(year, 0) == :meets(0)
}
