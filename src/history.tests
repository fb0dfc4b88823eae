test "an entry's line is read back whole, or not at all" (entries: Entries, field: Field) {
  line = line_for(entries, field) else return
  history = History.of(none, [record_for(entries, :entry(field))])
  expect history.past.recall(Entries {}).number(field) == entries.number(field)
  for size in 0..line.size { expect entry_in(line[..size]) is none }
}

test "recalling takes the newest values, and only fills blanks" {
  history = History.of(none, ["power 20.00", "rain 42.00", "power 23.00"])
  expect history.past.recall(Entries {}) == Entries { power: 23, rain: 42 }
  expect history.past.recall(Entries { rain: 5 }) == Entries { power: 23, rain: 5 }
}

test "the newest record gives its whole worksheet, unless it was cut short" (
  before: Entries,
  after: Entries,
  change: Change,
) {
  if change is :entry(field) and after.number(field) is none and not field.is_diversity() { return }
  (older, newer) = (record_for(before, :recall), record_for(after, change))
  expect History.of(none, [older, newer]).past.last_worksheet == after
  for size in 0..newer.size {
    expect History.of(none, [older, newer[..size]]).past.recall(Entries {}) == before
  }
}

test "an earlier version's record goes on from the last values, even after a newer one" {
  records: List<Str> = [
    "(rain 42.00) rain 42.00",
    "(length 5.000) [div-gain 3.00] length 5.000",
    "[spacing 12.00] power 35.00",
  ]
  expect History.of(none, records).past.recall(Entries {})
    == Entries { power: 35, length: 5, rain: 42, spacing: 12 }
}

test "Up offers a record's line without its diversity" {
  records: List<Str> = ["power 20.00", "[spacing 12.00] power 35.00", "[div-gain 3.00] spacing off"]
  expect History.of(none, records).earlier == ["power 20.00", "power 35.00", "spacing off"]
}

test "Up offers each entry that was set or opened, and nothing for a recall" {
  hop = Entries { power: 20, rain: 42, spacing: 12 }
  records = [
    record_for(hop, :open),
    record_for(Entries { length: 5 }, :recall),
    record_for(Entries { spacing: 12 }, :entry(:spacing)),
    record_for(hop, :entry(:div_gain)),
  ]
  expect History.of(none, records).earlier
    == ["power 20.00", "rain 42.00", "spacing 12.00", "div-gain off"]
}

test "a damaged record is skipped" {
  record = each(
    "[] rain 1.00",
    "[power 1.00] rain 1.00",
    "[spacing 12] rain 1.00",
    "power off",
    "[spacing 12.00] open",
    "(power 1) open",
  )
  history = History.of(none, [record])
  expect history.earlier == [] and not history.past.can_recall(Entries {})
}

test "a damaged worksheet is passed over, and never recalled in part" {
  records: List<Str> = ["(length 5.000) length 5.000", "(power 2, rain 1.00) rain 1.00"]
  expect History.of(none, records).past.recall(Entries {}) == Entries { length: 5 }
}
