// The budget as the worksheet prints it.
import unicode
import ./budget
import ./entries { Entries }
import ./outage { Seconds }

// Returns every figure that the entries so far allow, which at first is none.
pub fn render(entries: Entries) -> Text {
  var text = unicode.format_table(figures(entries), [:left, :right])
  if verdict_line(entries) is some(line) { text.add("{line}\n") }
  for caution in cautions(entries) { text.add("Note: {caution}\n") }
  text
}

fn figures(entries: Entries) -> List<List<Text>> {
  var rows = List<List<Text>>()
  if budget.path_loss(entries) is some(loss) { rows.push(["Path loss", "{loss}", "dB"]) }
  if budget.received_level(entries) is some(level) {
    rows.push(["Received level", "{level}", "dBm"])
  }

  if budget.fade_margin(entries) is some(margin) { rows.push(["Fade margin", "{margin}", "dB"]) }
  if budget.rain_outage(entries) is some(rain) { rows.push(outage_row("Rain outage", rain)) }
  if budget.multipath_outage(entries) is some(multipath) {
    rows.push(outage_row("Multipath outage", multipath))
  }

  combined = budget.combined_outage(entries) else return rows
  rows.push(outage_row("Combined outage", combined))
  if entries.target is some(target) {
    rows.push(outage_row("Allowed outage", outage.allowance(target)))
  }

  rows.push(["Availability", "{outage.availability(combined)}", "%"])
  rows
}

fn outage_row(label: Str, seconds: Seconds) -> List<Text> {
  var row: List<Text> = [label, seconds.with_commas(), "s a year"]
  if in_larger_unit(seconds) is some(time) { row.push("({time})") }
  row
}

fn in_larger_unit(seconds: Seconds) -> Text? {
  (size, name) = match seconds {
    0..=59 => return none
    60..=3599 => (60, "minutes")
    3600..=86_399 => (3600, "hours")
    else => (86_400, "days")
  }

  "{(F64(seconds) / F64(size)).to_fixed(1)} {name}"
}

fn verdict_line(entries: Entries) -> Text? {
  target = (try entries.target).text().without_trailing_zeros()
  match try budget.verdict(entries) {
    :meets(spare) => "MEETS the {target} % target, with {spare.with_commas()} s a year to spare."
    :misses(excess) => "MISSES the {target} % target, by {excess.with_commas()} s a year."
  }
}

// Says where a figure is outside what its formula was made for.
fn cautions(entries: Entries) -> List<Text> {
  var found = List<Text>()
  if entries.frequency is some(frequency) and frequency >= 20 and entries.length is not none {
    found.push("the path loss leaves out absorption by the air, which matters from 20 GHz.")
  }

  margin = budget.fade_margin(entries) else return found
  if budget.is_always_down(margin) {
    found.push("the hop has no fade margin, so it counts as down all year.")
    return found
  }

  if rain_model_limit(entries) is some(limit) {
    found.push("the rain outage is extrapolated, since its model stops at {limit}.")
  }

  if margin < 15 and entries.roughness is not none {
    found.push("the multipath outage may be too low, since its model needs a 15 dB margin.")
  }

  found
}

// Returns the limit of ITU-R P.530's rain method that this hop is beyond, if any.
fn rain_model_limit(entries: Entries) -> Str? {
  seconds = try budget.rain_outage(entries)
  if entries.rain == 0 { return none }
  if (try entries.frequency) > 100 { return "100 GHz" }
  if (try entries.length) > 60 { return "60 km" }
  if seconds > outage.year / 100 { return "1 % of a year" }
  if seconds <= outage.year / 100_000 { return "315 s a year" }
  none
}
