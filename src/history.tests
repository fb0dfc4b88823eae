test "an entry's line is read back whole, or not at all" (entries: Entries, field: Field) {
  line = line_for(entries, field) else return
  history = History.of(none, [record_for(entries, field)])
  expect history.recall(Entries {}).number(field) == entries.number(field)
  for size in 0..line.size { expect entry_in(line[..size]) is none }
}

test "recalling takes the newest values, and only fills blanks" {
  history = History { file: none, earlier: ["power 20.00", "rain 42.00", "power 23.00"] }
  expect history.recall(Entries {}) == Entries { power: 23, rain: 42 }
  expect history.recall(Entries { rain: 5 }) == Entries { power: 23, rain: 5 }
}

fn diversity_of(entries: Entries) -> Entries {
  Entries { spacing: entries.spacing, div_gain: entries.div_gain, separation: entries.separation }
}

test "the newest record gives its worksheet's diversity, unless it was cut short" (
  before: Entries,
  after: Entries,
  field: Field,
) {
  if after.number(field) is none and not field.is_diversity() { return }
  (older, newer) = (record_for(before, :spacing), record_for(after, field))
  expect diversity_of(History.of(none, [older, newer]).recall(Entries {})) == diversity_of(after)
  for size in 0..newer.size {
    expect History.of(none, [older, newer[..size]]).recall(Entries {}) == diversity_of(before)
  }
}

test "Up offers a record's line without its diversity" {
  records: List<Text> = [
    "power 20.00",
    "[spacing 12.00] power 35.00",
    "[div-gain 3.00] spacing off",
  ]
  expect History.of(none, records).earlier == ["power 20.00", "power 35.00", "spacing off"]
}

test "a damaged record is skipped" {
  record = each("[] rain 1.00", "[power 1.00] rain 1.00", "[spacing 12] rain 1.00", "power off")
  expect History.of(none, [record]).earlier == []
}
