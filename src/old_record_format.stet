// Reads the records of earlier versions. Those kept only changes to one entry, and not the
// worksheet. At first they had no diversity either:
//
//     power 35.00
//     [spacing 12.00, div-gain 36.00] power 35.00
import ./entries { Entries }
import ./record_format { Ending }

// Returns none if the record isn't in one of these forms, or is damaged or cut short.
pub fn ending_of(record: Str) -> Ending? {
  ending = try Ending.read(record)
  if ending.change is :open | :recall { none } else { ending }
}

// The worksheet is taken to be the last value of each needed entry, with the record's diversity.
pub fn worksheet_of(record: Str, last_values: Entries) -> Entries? {
  (try ending_of(record)).diversity.filled_from(last_values)
}
