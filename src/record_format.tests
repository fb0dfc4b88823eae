test "a record has the needed entries, any diversity that is on, and the change" {
  hop = Entries { power: 35, rain: 42 }
  expect write(hop, :open) == "(power 35.00, rain 42.00) open"
  expect write(Entries { ..hop, spacing: 12, div_gain: 36 }, Change.of_entry(hop, :power))
    == "(power 35.00, rain 42.00) [spacing 12.00, div-gain 36.00] power 35.00"
  expect write(Entries {}, :turn_off(:spacing)) == "() spacing off"
}

test "a change is read back whole, or not at all" (entries: Entries, field: Field) {
  change = each(Change.of_entry(entries, field), :open, :recall)
  if change is :turn_off(_) and not field.is_diversity() { return }

  text = change.text()
  expect Change.read(text) == change
  for size in 0..text.size { expect Change.read(text[..size]) is none }
}
