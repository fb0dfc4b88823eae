test "an entry that was kept is recalled with its value" (entries: Entries, field: Field) {
  if entries.number(field) is none { return }
  history = History.of(none, [record_format.write(entries, Change.of_entry(entries, field))])
  expect history.past.recall(Entries {}).number(field) == entries.number(field)
}

test "recalling takes the newest values, and only fills blanks" {
  history = History.of(none, ["power 20.00", "rain 42.00", "power 23.00"])
  expect history.past.recall(Entries {}) == Entries { power: 23, rain: 42 }
  expect history.past.recall(Entries { rain: 5 }) == Entries { power: 23, rain: 5 }
}

test "the newest record gives its whole worksheet, unless it was cut short" (
  before: Entries,
  after: Entries,
  field: Field,
) {
  change = each(Change.of_entry(after, field), :open, :recall)
  if change is :turn_off(_) and not field.is_diversity() { return }
  (older, newer) = (record_format.write(before, :recall), record_format.write(after, change))
  expect History.of(none, [older, newer]).past.last_worksheet == after
  for size in 0..newer.size {
    expect History.of(none, [older, newer[..size]]).past.recall(Entries {}) == before
  }
}

test "an earlier version's record goes on from the last values, even after a newer one" {
  records: List<Str> = [
    "(rain 42.00) rain 42.00",
    "(length 5.000) [div-gain 3.00] length 5.000",
    "[spacing 12.00] power 35.00",
  ]
  expect History.of(none, records).past.recall(Entries {})
    == Entries { power: 35, length: 5, rain: 42, spacing: 12 }
}

test "Up offers a record's line without its diversity" {
  records: List<Str> = ["power 20.00", "[spacing 12.00] power 35.00", "[div-gain 3.00] spacing off"]
  expect History.of(none, records).earlier_lines == ["power 20.00", "power 35.00", "spacing off"]
}

test "Up offers each entry that was set or opened, and nothing for a recall" {
  hop = Entries { power: 20, rain: 42, spacing: 12 }
  records = [
    record_format.write(hop, :open),
    record_format.write(Entries { length: 5 }, :recall),
    record_format.write(Entries { spacing: 12 }, :set(:spacing, "12.00")),
    record_format.write(hop, :turn_off(:div_gain)),
  ]
  expect History.of(none, records).earlier_lines
    == ["power 20.00", "rain 42.00", "spacing 12.00", "div-gain off"]
}

test "a damaged record is skipped" {
  record = each(
    "[] rain 1.00",
    "[power 1.00] rain 1.00",
    "[spacing 12] rain 1.00",
    "power off",
    "[spacing 12.00] open",
    "(power 1) open",
  )
  history = History.of(none, [record])
  expect history.earlier_lines == [] and not history.past.can_recall(Entries {})
}

test "a damaged worksheet is passed over, and never recalled in part" {
  records: List<Str> = ["(length 5.000) length 5.000", "(power 2, rain 1.00) rain 1.00"]
  expect History.of(none, records).past.recall(Entries {}) == Entries { length: 5 }
}
