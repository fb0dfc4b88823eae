// The worksheet's entries: what each is called, and the values entered so far.
import unicode
import ./refusal { Refusal }
import ./units { Availability, Db, Dbm, Gain, Gigahertz, Hundredths, Kilometers, Loss, Percent }
import ./units { Quantity, RainRate, Roughness, Separation, Spacing, Thousandths }

// The worksheet lists the entries in this order, and asks for all but the diversity entries.
pub table Field | word: Str    | label: Str                     | quantity: Quantity {
  power         | "power"      | "Transmit power"               | :level
  tx_gain       | "tx-gain"    | "Transmit antenna gain"        | :gain
  rx_gain       | "rx-gain"    | "Receive antenna gain"         | :gain
  tx_feeder     | "tx-feeder"  | "Transmit feeder loss"         | :loss
  rx_feeder     | "rx-feeder"  | "Receive feeder loss"          | :loss
  branching     | "branching"  | "Branching loss, both ends"    | :loss
  frequency     | "frequency"  | "Frequency"                    | :frequency
  length        | "length"     | "Path length"                  | :length
  threshold     | "threshold"  | "Receiver threshold"           | :level
  rain          | "rain"       | "Rain rate at 0.01 %"          | :rain_rate
  roughness     | "roughness"  | "Terrain roughness factor"     | :roughness
  target        | "target"     | "Availability target"          | :availability
  spacing       | "spacing"    | "Diversity antenna spacing"    | :spacing
  div_gain      | "div-gain"   | "Diversity antenna gain"       | :gain
  separation    | "separation" | "Diversity channel separation" | :separation
}

pub fn Field.named(word: Str) -> Field? { Field.all.first_where(field => field.word == word) }

// A diversity entry is optional, and is off until it's set.
pub fn Field.is_diversity(self) -> Bool { self is :spacing | :div_gain | :separation }

pub const needed_fields: List<Field> = Field.all.filter(field => not field.is_diversity())
pub const diversity_fields: List<Field> = Field.all.filter(field => field.is_diversity())

// An entry is none until it has been made. Nothing has a default, since a made-up figure could end
// up in a report.
pub data Entries {
  power: Dbm? = none,
  tx_gain: Gain? = none,
  rx_gain: Gain? = none,
  tx_feeder: Loss? = none,
  rx_feeder: Loss? = none,
  branching: Loss? = none,
  frequency: Gigahertz? = none,
  length: Kilometers? = none,
  threshold: Dbm? = none,
  rain: RainRate? = none,
  roughness: Roughness? = none,
  target: Availability? = none,
  spacing: Spacing? = none,
  div_gain: Gain? = none,
  separation: Separation? = none,
}

pub fn Entries.is_empty(self) -> Bool {
  claim result == every field: Field { @units(field) is none }

  self == Entries {}
}

// Returns these entries with one of them set to `number`. Returns none if that isn't a number, is
// out of range or would have to be rounded.
pub fn Entries.with_entry(self, field: Field, number: Str) -> Entries? {
  // No other entry changes.
  claim if result is some(changed) { changed.differs_only_in(field, self) }

  // Every number in the entry's range is taken, exactly as it was written, and no other is.
  claim match result {
    some(changed) => changed.units(field) is some(units) and field.units_in(number) == units
    none => field.units_in(number) is none
  }

  var changed = self
  match field {
    :power => changed.power = try Dbm.of(try Db.read(number))
    :tx_gain => changed.tx_gain = try Gain.of(try Db.read(number))
    :rx_gain => changed.rx_gain = try Gain.of(try Db.read(number))
    :tx_feeder => changed.tx_feeder = try Loss.of(try Db.read(number))
    :rx_feeder => changed.rx_feeder = try Loss.of(try Db.read(number))
    :branching => changed.branching = try Loss.of(try Db.read(number))
    :frequency => changed.frequency = try Gigahertz.of(try Thousandths.read(number))
    :length => changed.length = try Kilometers.of(try Thousandths.read(number))
    :threshold => changed.threshold = try Dbm.of(try Db.read(number))
    :rain => changed.rain = try RainRate.of(try Hundredths.read(number))
    :roughness => changed.roughness = try Roughness.of(try Hundredths.read(number))
    :target => changed.target = try Availability.of(try Percent.read(number))
    :spacing => changed.spacing = try Spacing.of(try Hundredths.read(number))
    :div_gain => changed.div_gain = try Gain.of(try Db.read(number))
    :separation => changed.separation = try Separation.of(try Hundredths.read(number))
  }

  changed
}

// Returns these entries with one set to `value`, which is a number and perhaps the entry's own
// unit. Any other value is refused.
pub fn Entries.enter(self, field: Field, value: Str) -> Entries {
  claim succeeds == (field.units_in(field.without_unit(value)) is not none)
  claim if succeeds {
    result.units(field) == field.units_in(field.without_unit(value))
      and result.differs_only_in(field, self)
  }

  @with_entry(field, field.without_unit(value)) else fail Refusal {
    message: "{field.word} takes a number {field.quantity.describe_range()}, not \"{value}\"",
  }
}

pub fn Field.without_unit(self, value: Str) -> Text {
  value.lower_ascii().trim_suffix(@quantity.unit.lower_ascii()).trim()
}

// Returns these entries with a diversity entry turned off.
pub fn Entries.without(self, field: Field) -> Entries {
  require field.is_diversity()
  claim result.units(field) is none and result.differs_only_in(field, self)

  match field {
    :spacing => Entries { ..self, spacing: none }
    :div_gain => Entries { ..self, div_gain: none }
    else => Entries { ..self, separation: none }
  }
}

// Returns these entries with each blank among the needed ones taken from `other`.
pub fn Entries.filled_from(self, other: Entries) -> Entries {
  Entries {
    ..self,
    power: @power else other.power,
    tx_gain: @tx_gain else other.tx_gain,
    rx_gain: @rx_gain else other.rx_gain,
    tx_feeder: @tx_feeder else other.tx_feeder,
    rx_feeder: @rx_feeder else other.rx_feeder,
    branching: @branching else other.branching,
    frequency: @frequency else other.frequency,
    length: @length else other.length,
    threshold: @threshold else other.threshold,
    rain: @rain else other.rain,
    roughness: @roughness else other.roughness,
    target: @target else other.target,
  }
}

// The value that a number gives this entry, as a count of its smallest step, if it's in range.
pub spec fn Field.units_in(self, number: Str) -> Int? {
  (units, lowest, highest) = match @quantity {
    :level | :gain => (Db.read(number)?.units, -20_000, 20_000)
    :loss => (Db.read(number)?.units, 0, 20_000)
    :frequency => (Thousandths.read(number)?.units, 1000, 300_000)
    :length => (Thousandths.read(number)?.units, 1, 1_000_000)
    :rain_rate => (Hundredths.read(number)?.units, 0, 100_000)
    :roughness => (Hundredths.read(number)?.units, 1, 10_000)
    :availability => (Percent.read(number)?.units, 0, 10_000_000)
    :spacing => (Hundredths.read(number)?.units, 50, 3000)
    :separation => (Hundredths.read(number)?.units, 100, 50_000)
  }

  if units is some(count) and lowest <= count <= highest { count } else { none }
}

// It isn't empty, and has no space or control character at either end.
pub spec fn is_trimmed(text: [u8]) -> Bool {
  text.size > 0 and text[0] > ' ' and text[text.size - 1] > ' '
}

pub spec fn Field.places(self) -> Int {
  match @quantity {
    :frequency | :length => 3
    :availability => 5
    :level | :gain | :loss | :rain_rate | :roughness | :spacing | :separation => 2
  }
}

pub spec fn Entries.differs_only_in(self, field: Field, before: Entries) -> Bool {
  every other: Field { other == field or @units(other) == before.units(other) }
}

// Every entry that had been made before still has its value.
pub spec fn Entries.keeps_all_of(self, before: Entries) -> Bool {
  every field: Field {
    before.units(field) is none or @units(field) == before.units(field)
  }
}

pub spec fn Entries.has_diversity_of(self, other: Entries) -> Bool {
  @spacing == other.spacing and @div_gain == other.div_gain and @separation == other.separation
}

// An entry's value, as a count of its smallest step.
pub spec fn Entries.units(self, field: Field) -> Int? {
  match field {
    :power => @power?.units
    :tx_gain => @tx_gain?.units
    :rx_gain => @rx_gain?.units
    :tx_feeder => @tx_feeder?.units
    :rx_feeder => @rx_feeder?.units
    :branching => @branching?.units
    :frequency => @frequency?.units
    :length => @length?.units
    :threshold => @threshold?.units
    :rain => @rain?.units
    :roughness => @roughness?.units
    :target => @target?.units
    :spacing => @spacing?.units
    :div_gain => @div_gain?.units
    :separation => @separation?.units
  }
}

// Returns an entry's value with all of its decimal places, or none if it is blank.
pub fn Entries.number(self, field: Field) -> Text? {
  // A value has just one spelling, with no space around it.
  claim if result is some(number) {
    @units(field) is some(units)
      and number == fixed_point_text(units, field.places())
      and is_trimmed(number)
  }

  // What is shown, saved or kept for later reads back as the same value.
  claim match result {
    some(number) => @units(field) is some(units) and field.units_in(number) == units
    none => @units(field) is none
  }

  match field {
    :power => "{try @power}"
    :tx_gain => "{try @tx_gain}"
    :rx_gain => "{try @rx_gain}"
    :tx_feeder => "{try @tx_feeder}"
    :rx_feeder => "{try @rx_feeder}"
    :branching => "{try @branching}"
    :frequency => "{try @frequency}"
    :length => "{try @length}"
    :threshold => "{try @threshold}"
    :rain => "{try @rain}"
    :roughness => "{try @roughness}"
    :target => "{try @target}"
    :spacing => "{try @spacing}"
    :div_gain => "{try @div_gain}"
    :separation => "{try @separation}"
  }
}

// The entries that the worksheet still needs.
pub fn Entries.blanks(self) -> List<Field> {
  claim every field: Field {
    result.has(field) == (field is not :spacing | :div_gain | :separation and @units(field) is none)
  }

  needed_fields.filter(field => @number(field) is none)
}

// Refuses a worksheet that lacks any of its twelve needed entries.
pub fn Entries.check_finished(self) {
  blanks = @blanks()
  if not blanks.is_empty() {
    words = blanks.map(field => field.word).join(", ")
    fail Refusal { message: "the worksheet isn't finished. It still needs {words}" }
  }
}

// Every entry but the diversity entries that are off.
fn Entries.listed(self) -> List<Field> {
  Field.all.filter(field => not field.is_diversity() or @number(field) is not none)
}

// Returns a row for each listed entry: its label, the word that changes it, its value and its unit.
pub fn Entries.render(self) -> Text {
  var rows = List<List<Text>>()
  for field in @listed() {
    rows.push([field.label, field.word, @number(field) else "-", field.quantity.unit])
  }

  unicode.format_table(rows, [:left, :left, :right])
}
