// The plain report of a finished worksheet. It is also the saved worksheet, since its entries can
// be read back.
import ./budget
import ./entries { Entries, Field, diversity_fields, needed_fields }
import ./refusal { Refusal }
import ./results

const title = "HOP BUDGET WORKSHEET"
const entries_heading = "Entries"
const results_heading = "Results"

pub fn render(entries: Entries) -> Text {
  var text = """
    {title}

    {entries_heading}
    {entries.render()}
    {results_heading}
    {results.render(entries)}
    Method
    Path loss is the free-space loss plus the air absorption. The absorption is an
    approximation for sea level, 15 °C and 7.5 g/m³ of water vapor. Rain is by
    ITU-R P.838-3 and P.530-17, for horizontal polarization. Multipath is by
    Barnett-Vigants, for a temperate climate. Time that is lost to both at once
    counts once. A year is 365 days.

    """
  if budget.has_diversity(entries) {
    text.add("Diversity is by Vigants and doesn't help against rain.\n")
  }

  text
}

// Reads a report's entries. Its results are ignored, since they are worked out again.
pub fn parse(text: Str) -> Entries {
  lines = text.trim_prefix("\u{feff}").lines().map(line => line.trim()).filter(line => line != "")
  if lines.get(0) != title or lines.get(1) != entries_heading {
    fail Refusal { message: "it isn't a hop budget report" }
  }

  var entries = Entries {}
  for index, field in needed_fields {
    row = lines.get(2 + index) else fail Refusal { message: "it ends in the middle of its entries" }
    value = value_in(row, field)
      else fail Refusal { message: "its line for {field.word} is missing or out of place" }
    entries = entries.enter(field, value)
  }

  // A diversity entry has a row only if it's on.
  var next = 2 + needed_fields.size
  for field in diversity_fields {
    row = lines.get(next) else break
    value = value_in(row, field) else continue
    entries = entries.enter(field, value)
    next += 1
  }

  // Without this, a report that was cut short in its last number would be read as another number.
  if lines.get(next) != results_heading {
    fail Refusal { message: "its entries aren't followed by its results" }
  }

  entries
}

fn value_in(row: Str, field: Field) -> Str? {
  after_label = (try row.strip_prefix(field.label)).trim()
  (try after_label.strip_prefix("{field.word} ")).trim()
}
