test "an entry's line is read back whole, or not at all" (entries: Entries, field: Field) {
  line = line_for(entries, field) else return
  history = History { file: none, earlier: [line] }
  recalled = history.recall(Entries {})
  if not field.is_diversity() { expect recalled.number(field) == entries.number(field) }
  for size in 0..line.size { expect entry_in(line[..size]) is none }
}

test "recalling takes the newest values, and only fills blanks" {
  history = History { file: none, earlier: ["power 20.00", "rain 42.00", "power 23.00"] }
  expect history.recall(Entries {}) == Entries { power: 23, rain: 42 }
  expect history.recall(Entries { rain: 5 }) == Entries { power: 23, rain: 5 }
}
