test "help lists and explains the diversity entries" {
  words = text().words().list().join(" ")
  expect words.contains(
    each(
      "spacing Diversity antenna spacing from 0.5 to 30 m, in steps of 0.01",
      "div-gain Diversity antenna gain from -200 to 200 dBi, in steps of 0.01",
      "separation Diversity channel separation from 1 to 500 MHz, in steps of 0.01",
      "spacing off turn off spacing, div-gain or separation",
      "are optional, and are off until you set them",
      "recall brings diversity back only on a worksheet with no entries",
    )
  )
}

test "help lists solve" {
  expect text().words().list().join(" ").contains("solve find the lowest power that meets")
}
