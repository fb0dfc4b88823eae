// The rule for what `recall` brings back.
import ./entries { Entries, Field }

// What earlier sessions have left to recall. `last_worksheet` is the one that was changed last, and
// `last_values` has the last value that was entered for each needed entry, from whichever hop.
pub data Past { last_worksheet: Entries = Entries {}, last_values: Entries = Entries {} }

pub fn Past.can_recall(self, entries: Entries) -> Bool { @recall(entries) != entries }

// Returns the worksheet as `recall` leaves it.
pub fn Past.recall(self, entries: Entries) -> Entries {
  claim result.keeps_all_of(entries)

  // An empty worksheet gets the last one, with nothing from another hop. Any other may be a
  // different hop, so it only has its blanks filled.
  claim if entries.is_empty() and not @last_worksheet.is_empty() {
    result == @last_worksheet
  } else {
    result.has_diversity_of(entries) and every field: Field {
      if not field.is_diversity() and entries.units(field) is none {
        result.units(field) == (@last_worksheet.units(field) else @last_values.units(field))
      }
    }
  }

  if entries.is_empty() and not @last_worksheet.is_empty() { return @last_worksheet }
  entries.filled_from(@last_worksheet).filled_from(@last_values)
}
