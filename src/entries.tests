fn accepts(field: Field, number: Str) -> Bool { Entries {}.with_entry(field, number) is not none }

fn exact(number: Str) -> Percent { Percent.read(number) else panic("that's a number") }

test "each entry takes just the range that it describes" {
  field = each(Field.all)
  lowest = exact(field.quantity.lowest)
  highest = exact(field.quantity.highest)
  step = exact(field.quantity.step)
  for number in [lowest, lowest + step, highest - step, highest] {
    entries = Entries {}.with_entry(field, "{number}") else panic("{number} is in range")
    expect entries.number(field).map(shown => exact(shown)) == number
  }

  expect not accepts(field, "{lowest - step}")
  expect not accepts(field, "{highest + step}")
}

test "a number is never rounded or guessed at" {
  expect not accepts(:power, "20.005")
  expect not accepts(:target, "99.999999")
  expect not accepts(each(Field.all), each("", "-", "1,5", "1 2", "nan", "inf", "1e999", "ten"))
}

test "a value may have its own unit, but no other" {
  expect Entries {}.enter(:length, each("12.5", "12.5km", "12.5 KM")) == Entries { length: 12.5 }
  expect Entries {}.enter(:length, each("12.5 mi", "12.5 m", "km")) fails Refusal { .. }
  expect Entries {}.enter(:power, each("1 W", "1 dBW", "1 dB")) fails Refusal { .. }
  expect Entries {}.enter(:spacing, each("12", "12m", "12 m")) == Entries { spacing: 12 }
  expect Entries {}.enter(:spacing, each("12 ft", "12 mm", "12 km")) fails Refusal { .. }
  expect Entries {}.enter(:separation, "296.5 MHz") == Entries { separation: 296.5 }
  expect Entries {}.enter(:separation, each("3 GHz", "300 kHz")) fails Refusal { .. }
}

test "a refusal says what the entry takes" {
  expect Entries {}.enter(:branching, "-1") fails Refusal {
    message: "branching takes a number from 0 to 200 dB, in steps of 0.01, not \"-1\"",
    is_declined: false,
  }
}

test "an entry reads back as the same value" (entries: Entries) {
  var copied = Entries {}
  for field in Field.all {
    number = entries.number(field) else continue
    copied = copied.with_entry(field, number) else panic("{number} was accepted before")
  }

  expect copied == entries
}

test "the blanks are those of the twelve needed entries that haven't been made, in order" {
  expect Entries {}.blanks() == Field.all[..12]
  expect Entries { power: 20, rx_gain: 38 }.blanks()[..2] == [:tx_gain, :tx_feeder]
}

test "the diversity entries that are on are listed, in order, after the twelve" {
  expect Entries {}.render().lines().size == 12
  expect Entries { div_gain: 36 }.listed() == Field.all[..12] + [:div_gain]
  expect Entries { separation: 296.5, div_gain: 36, spacing: 12 }.render().ends_with("""
    Availability target           target           -  %
    Diversity antenna spacing     spacing      12.00  m
    Diversity antenna gain        div-gain     36.00  dBi
    Diversity channel separation  separation  296.50  MHz

    """)
}
