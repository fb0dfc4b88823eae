// The budget as the worksheet prints it.
import unicode
import ./budget
import ./entries { Entries }
import ./outage { Seconds }
import ./units { Availability }

// Returns every figure that the entries so far allow, which at first is none.
pub fn render(entries: Entries) -> Text {
  var text = unicode.format_table(figures(entries), [:left, :right])
  if verdict_line(entries) is some(line) { text.add("{line}\n") }
  text + note_lines(entries)
}

// Returns the power that a finished worksheet needs, and the notes that it would have there.
pub fn render_solution(entries: Entries) -> Text {
  target = target_text(entries.target else panic("the worksheet is finished"))
  power = budget.lowest_power(entries)
    else return "No power up to 200 dBm would meet the {target} % target.\n"
  "The hop would meet the {target} % target at {power} dBm.\n"
    + note_lines(Entries { ..entries, power })
}

fn note_lines(entries: Entries) -> Text {
  var text = ""
  for caution in cautions(entries) { text.add("Note: {caution.words()}\n") }
  text
}

fn target_text(target: Availability) -> Text { target.text().without_trailing_zeros() }

fn figures(entries: Entries) -> List<List<Text>> {
  // Each figure is shown as soon as it's known, under its own label.
  claim if budget.free_space_loss(entries) is some(loss) {
    shows(result, "Free-space loss", "{loss}")
  }

  claim if budget.air_absorption(entries) is some(loss) {
    shows(result, "Air absorption", "{loss}")
  }

  claim if budget.path_loss(entries) is some(loss) { shows(result, "Path loss", "{loss}") }
  claim if budget.received_level(entries) is some(level) {
    shows(result, "Received level", "{level}")
  }

  claim if budget.fade_margin(entries) is some(margin) { shows(result, "Fade margin", "{margin}") }
  claim if budget.rain_outage(entries) is some(down) {
    shows(result, "Rain outage", down.with_commas())
  }

  claim if budget.diversity_improvement(entries) is some(times) {
    shows(result, "Diversity improvement", "{times}")
      and budget.unprotected_multipath(entries) is some(down)
      and shows(result, "Unprotected multipath", down.with_commas())
  }

  claim if budget.multipath_outage(entries) is some(down) {
    shows(result, "Multipath outage", down.with_commas())
  }

  claim if budget.combined_outage(entries) is some(down) {
    shows(result, "Combined outage", down.with_commas())
      and shows(result, "Availability", "{outage.availability(down)}")
  }

  claim if budget.combined_outage(entries) is not none and entries.target is some(target) {
    shows(result, "Allowed outage", outage.allowance(target).with_commas())
  }

  var rows = List<List<Text>>()
  if budget.free_space_loss(entries) is some(loss) {
    rows.push(["Free-space loss", "{loss}", "dB"])
  }

  if budget.air_absorption(entries) is some(loss) { rows.push(["Air absorption", "{loss}", "dB"]) }
  if budget.path_loss(entries) is some(loss) { rows.push(["Path loss", "{loss}", "dB"]) }
  if budget.received_level(entries) is some(level) {
    rows.push(["Received level", "{level}", "dBm"])
  }

  if budget.fade_margin(entries) is some(margin) { rows.push(["Fade margin", "{margin}", "dB"]) }
  if budget.rain_outage(entries) is some(rain) { rows.push(outage_row("Rain outage", rain)) }
  if budget.diversity_improvement(entries) is some(improvement)
      and budget.unprotected_multipath(entries) is some(unprotected) {
    rows.push(outage_row("Unprotected multipath", unprotected))
    rows.push(["Diversity improvement", "{improvement}", "times"])
  }

  if budget.multipath_outage(entries) is some(multipath) {
    rows.push(outage_row("Multipath outage", multipath))
  }

  combined = budget.combined_outage(entries) else return rows
  rows.push(outage_row("Combined outage", combined))
  if entries.target is some(target) {
    rows.push(outage_row("Allowed outage", outage.allowance(target)))
  }

  rows.push(["Availability", "{outage.availability(combined)}", "%"])
  rows
}

spec fn shows(rows: [List<Text>], label: Str, value: Str) -> Bool {
  any row in rows { row.size >= 2 and row[0] == label and row[1] == value }
}

fn outage_row(label: Str, seconds: Seconds) -> List<Text> {
  var row: List<Text> = [label, seconds.with_commas(), "s a year"]
  if in_larger_unit(seconds) is some(time) { row.push("({time})") }
  row
}

fn in_larger_unit(seconds: Seconds) -> Text? {
  (size, name) = match seconds {
    0..=59 => return none
    60..=3599 => (60, "minutes")
    3600..=86_399 => (3600, "hours")
    else => (86_400, "days")
  }

  "{(F64(seconds) / F64(size)).to_fixed(1)} {name}"
}

fn verdict_line(entries: Entries) -> Text? {
  claim match budget.verdict(entries) {
    some(:meets(_)) => result is some(line) and line.starts_with("MEETS ")
    some(:misses(_)) => result is some(line) and line.starts_with("MISSES ")
    none => result is none
  }

  target = target_text(try entries.target)
  match try budget.verdict(entries) {
    :meets(spare) => "MEETS the {target} % target, with {spare.with_commas()} s a year to spare."
    :misses(excess) => "MISSES the {target} % target, by {excess.with_commas()} s a year."
  }
}

// The ways in which a figure can be outside what its formula was made for, or can mislead.
type Caution =
  | short_path
  | no_margin
  | rain_extrapolated(RainLimit)
  | thin_margin
  | diversity_extrapolated(DiversityLimit)
  | unused_div_gain

// The limits of ITU-R P.530's rain method.
table RainLimit | words: Str {
  frequency     | "100 GHz"
  length        | "60 km"
  most_outage   | "1 % of a year"
  least_outage  | "315 s a year"
}

// The limits of Vigants' diversity method.
table DiversityLimit | words: Str {
  frequency          | "11 GHz"
  spacing            | "15 m"
}

fn Caution.words(self) -> Text {
  match self {
    :short_path => "the path is too short for these antennas, so the received level is too high."
    :no_margin => "the hop has no fade margin, so it counts as down all year."
    :rain_extrapolated(limit) => {
      "the rain outage is extrapolated, since its model stops at {limit.words}."
    }
    :thin_margin => "the multipath outage may be too low, since its model needs a 15 dB margin."
    :diversity_extrapolated(limit) => {
      "the diversity improvement is extrapolated, since its model stops at {limit.words}."
    }
    :unused_div_gain => "div-gain has no effect without a spacing."
  }
}

fn cautions(entries: Entries) -> List<Caution> {
  // A hop is never shown to receive more than it sent without a warning, ahead of any other.
  claim if budget.received_level(entries) is some(level) and entries.power is some(sent) {
    level <= sent or result.first() == :short_path
  }

  claim match (entries.tx_gain, entries.rx_gain, budget.free_space_loss(entries)) {
    (some(tx), some(rx), some(loss)) if tx + rx > loss => result.first() == :short_path
    else => not result.has(:short_path)
  }

  claim result.has(:no_margin) == (budget.fade_margin(entries) is some(left) and left <= 0)
  claim result.has(:thin_margin)
    == (entries.roughness is not none
      and budget.fade_margin(entries) is some(left)
      and 0 < left < 15)
  claim every limit: RainLimit {
    result.has(:rain_extrapolated(limit))
      == (rain_model_limit(entries) == limit and not result.has(:no_margin))
  }

  claim every limit: DiversityLimit {
    result.has(:diversity_extrapolated(limit))
      == (diversity_model_limit(entries) == limit and not result.has(:no_margin))
  }

  claim result.has(:unused_div_gain) == (entries.div_gain is not none and entries.spacing is none)

  var found = List<Caution>()
  if budget.antenna_gains(entries) is some(gains)
      and budget.free_space_loss(entries) is some(loss)
      and gains > loss {
    found.push(:short_path)
  }

  match budget.fade_margin(entries) {
    none => {}
    some(margin) if budget.is_always_down(margin) => found.push(:no_margin)
    some(margin) => {
      if rain_model_limit(entries) is some(limit) { found.push(:rain_extrapolated(limit)) }
      if margin < 15 and entries.roughness is not none { found.push(:thin_margin) }
      if diversity_model_limit(entries) is some(limit) {
        found.push(:diversity_extrapolated(limit))
      }
    }
  }

  if entries.div_gain is not none and entries.spacing is none { found.push(:unused_div_gain) }
  found
}

// Returns the first limit that this hop is beyond, if any.
fn rain_model_limit(entries: Entries) -> RainLimit? {
  claim match (budget.rain_outage(entries), entries.frequency, entries.length) {
    (some(down), some(band), some(path)) if entries.rain != 0 => {
      match result {
        none => band <= 100 and path <= 60 and 316 <= down <= 315_360
        some(:frequency) => band > 100
        some(:length) => path > 60
        some(:most_outage) => down > 315_360
        some(:least_outage) => down < 316
      }
    }
    else => result is none
  }

  seconds = try budget.rain_outage(entries)
  if entries.rain == 0 { return none }
  if (try entries.frequency) > 100 { return :frequency }
  if (try entries.length) > 60 { return :length }
  if seconds > outage.year / 100 { return :most_outage }
  if seconds <= outage.year / 100_000 { return :least_outage }
  none
}

// Returns the first limit that this hop's improvement is beyond, if it has one.
fn diversity_model_limit(entries: Entries) -> DiversityLimit? {
  claim match (budget.diversity_improvement(entries), entries.frequency, entries.spacing) {
    (some(_), some(band), _) if band > 11 => result == :frequency
    (some(_), _, some(meters)) if meters > 15 => result == :spacing
    else => result is none
  }

  if budget.diversity_improvement(entries) is none { return none }
  if (try entries.frequency) > 11 { return :frequency }
  if (try entries.spacing) > 15 { return :spacing }
  none
}
