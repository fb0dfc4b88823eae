import ./entries { Entries }

test "a number answers the question, and a name chooses the entry" {
  expect parse(" -75 ", :threshold) == :enter(:threshold, "-75")
  expect parse("TX-Gain\t38.5 dBi", :threshold) == :enter(:tx_gain, "38.5 dBi")
  expect parse("length", none) == :start_editing(:length)
  expect parse("  ", :power) == :nothing
}

test "a diversity entry takes off, by name or while it's being edited" {
  field: Field = each(:spacing, :div_gain, :separation)
  expect parse("{field.word} {each("off", "OFF")}", :power) == :turn_off(field)
  expect parse(" off ", field) == :turn_off(field)
  expect parse(spell_out("off", field), none) == :turn_off(field)
  expect parse("off", field, follows_blank: true) fails Refusal { .. }
}

test "no other entry takes off" {
  field = each(Field.all[..12])
  expect parse("{field.word} off", :spacing) == :enter(field, "off")
  expect Entries {}.enter(field, "off") fails Refusal { .. }
  expect parse("off", each(some(field), none)) fails Refusal { .. }
}

test "a line that could mean several things is refused" {
  expect parse("23", none) fails Refusal { .. }
  expect parse(each("gain 3", "show all", "power=3", "é"), :power) fails Refusal { .. }
}

test "solve takes nothing after it" {
  expect parse(each("solve", " SOLVE "), :power) == :solve
  expect parse(each("solve 3", "solve power"), :power) fails Refusal { .. }
}

test "any line is either understood or refused" (line: Text, asked: Field?) {
  command = parse(line, asked) catch Refusal { .. } { return }
  if command is :enter(field, value) {
    entered = Entries {}.enter(field, value) catch Refusal { .. } { return }
    expect Field.all.filter(other => entered.number(other) is not none) == [field]
  }
}

test "a spelled-out answer sets the same entry at any other question" (
  asked: Field,
  other: Field?,
) {
  line = each("-75", " 12.5 km", "rain 42", "show")
  expect parse(spell_out(line, asked), other) == parse(line, asked)
}
