// A plain model of the worksheet, from README.md and NOTES.md. For each step it says what is typed,
// and all that the program should print and save. It only borrows the text of the tables, the
// solution, the report and the help, which have tests of their own.
import ./entries { Entries, Field }
import ./examples { example_hop }
import ./help
import ./report
import ./results

// Each entry is blank, or has the value that it has in one of two hops. The last three are
// optional.
pub type Hop = example | other
type Sheet = [Hop?; 15]

const first_hop = Entries { ..example_hop, spacing: 12, div_gain: 36, separation: 296.5 }

const other_hop = Entries {
  power: -3.07,
  tx_gain: 44.01,
  rx_gain: 39.99,
  tx_feeder: 2.25,
  rx_feeder: 0,
  branching: 3.1,
  frequency: 7.425,
  length: 31.007,
  threshold: -81.5,
  rain: 63.25,
  roughness: 4,
  target: 99.99901,
  spacing: 15.01,
  div_gain: -4.25,
  separation: 29.65,
}

// In the order that they are listed.
const rows: List<Row> = [
  row("power", "Transmit power", "dBm", "20.00", "-3.07"),
  row("tx-gain", "Transmit antenna gain", "dBi", "38.50", "44.01"),
  row("rx-gain", "Receive antenna gain", "dBi", "42.00", "39.99"),
  row("tx-feeder", "Transmit feeder loss", "dB", "0.50", "2.25"),
  row("rx-feeder", "Receive feeder loss", "dB", "0.75", "0.00"),
  row("branching", "Branching loss, both ends", "dB", "1.50", "3.10"),
  row("frequency", "Frequency", "GHz", "18.000", "7.425"),
  row("length", "Path length", "km", "10.000", "31.007"),
  row("threshold", "Receiver threshold", "dBm", "-75.00", "-81.50"),
  row("rain", "Rain rate at 0.01 %", "mm/h", "32.00", "63.25"),
  row("roughness", "Terrain roughness factor", "", "1.00", "4.00"),
  row("target", "Availability target", "%", "99.99500", "99.99901"),
  row("spacing", "Diversity antenna spacing", "m", "12.00", "15.01"),
  row("div-gain", "Diversity antenna gain", "dBi", "36.00", "-4.25"),
  row("separation", "Diversity channel separation", "MHz", "296.50", "29.65"),
]

data Row { word: Text, label: Text, unit: Text, numbers: List<Text> }

fn row(word: Str, label: Str, unit: Str, example: Str, other: Str) -> Row {
  Row { word, label, unit, numbers: [example, other] }
}

fn hop_at(sheet: Sheet, field: Field) -> Entries {
  match sheet[Int(field)] {
    none => Entries {}
    some(:example) => first_hop
    some(:other) => other_hop
  }
}

fn entries_of(sheet: Sheet) -> Entries {
  Entries {
    power: hop_at(sheet, :power).power,
    tx_gain: hop_at(sheet, :tx_gain).tx_gain,
    rx_gain: hop_at(sheet, :rx_gain).rx_gain,
    tx_feeder: hop_at(sheet, :tx_feeder).tx_feeder,
    rx_feeder: hop_at(sheet, :rx_feeder).rx_feeder,
    branching: hop_at(sheet, :branching).branching,
    frequency: hop_at(sheet, :frequency).frequency,
    length: hop_at(sheet, :length).length,
    threshold: hop_at(sheet, :threshold).threshold,
    rain: hop_at(sheet, :rain).rain,
    roughness: hop_at(sheet, :roughness).roughness,
    target: hop_at(sheet, :target).target,
    spacing: hop_at(sheet, :spacing).spacing,
    div_gain: hop_at(sheet, :div_gain).div_gain,
    separation: hop_at(sheet, :separation).separation,
  }
}

pub type File = ridge | valley

// `save` and `open` only type their answer if they will be asked for one.
pub type Step =
  | set(Field, Hop)
  | off(Field)
  | answer(Hop)
  | name(Field)
  | blank
  | out_of_range(Field)
  | nonsense
  | help
  | show
  | solve
  | recall
  | save(File, is_yes: Bool)
  | open(File, is_yes: Bool)

// What outlasts a session. `last_sheet` is the worksheet that was changed last, as it then stood.
pub data Disk {
  last_sheet: Sheet = [none; 15],
  last_entered: Sheet = [none; 15],
  reports: Map<File, Sheet> = Map(),
}

pub fn Disk.report(self, file: File) -> Text? { report.render(entries_of(try @reports.get(file))) }

// `earlier` is the disk when the session began. `refusals` includes the questions that were
// declined.
pub data Sitting {
  is_script: Bool,
  disk: Disk,
  earlier: Disk,
  sheet: Sheet = [none; 15],
  stored: (File, Sheet)? = none,
  editing: Int? = none,
  typed: Text = "",
  printed: Text = "",
  refusals: Int = 0,
  stopped_at: Int? = none,
}

pub fn Sitting.of(disk: Disk, steps: [Step], is_script: Bool) -> Sitting {
  var sitting = Sitting { is_script, disk, earlier: disk }
  sitting.print("Hop budget worksheet. Answer each question, or type help.")
  if not is_blank(sitting.recalled()) { sitting.print("Type recall to go on where you left off.") }

  sitting.ask()
  for step in steps {
    sitting.carry_out(step)
    if sitting.stopped_at is not none { break }
  }

  sitting
}

pub fn Sitting.carry_out(edit self, step: Step) {
  if @accepts(step) {
    @editing = if step is :name(field) { Int(field) } else { none }
    if step is :set(_, _) | :off(_) | :answer(_) | :open(_, _) | :recall {
      @disk.last_sheet = @sheet
    }
  } else {
    @refusals += 1
    lines = @typed.lines()
    if @is_script and lines.last() != "n" {
      @stopped_at = lines.size
      @type_line("power 1")  // This must have no effect.
      return
    }
  }

  @ask()
}

fn is_blank(sheet: Sheet) -> Bool { sheet.all(hop => hop is none) }

// The worksheet as `recall` would leave it.
fn Sitting.recalled(self) -> Sheet {
  if is_blank(@sheet) and not is_blank(@earlier.last_sheet) { return @earlier.last_sheet }

  var filled = @sheet
  for at in 0..12 {
    filled[at] = @sheet[at] else @earlier.last_sheet[at] else @earlier.last_entered[at]
  }

  filled
}

fn Sitting.print(edit self, line: Str) { @printed.add("{line}\n") }
fn Sitting.type_line(edit self, line: Str) { @typed.add("{line}\n") }
fn Sitting.asked(self) -> Int? { @editing else @sheet[..12].find_where(hop => hop is none) }

fn Sitting.ask(edit self) {
  asked = rows[@asked() else return]
  @print(if asked.unit == "" { "{asked.label}?" } else { "{asked.label} ({asked.unit})?" })
}

fn Sitting.accepts(edit self, step: Step) -> Bool {
  match step {
    :set(field, hop) => {
      named = rows[Int(field)]
      @type_line("{named.word} {named.numbers[Int(hop)]} {named.unit}")
      @set(Int(field), hop)
    }
    :off(field) => {
      @type_line("{rows[Int(field)].word} off")
      if Int(field) < 12 { return false }
      @set(Int(field), none)
    }
    :answer(hop) => {
      follows_blank = @typed.lines().last() == ""
      @type_line(rows[@asked() else 0].numbers[Int(hop)])
      if @is_script and follows_blank { return false }
      @set(@asked() else return false, hop)
    }
    :name(field) => @type_line(rows[Int(field)].word)
    :blank => @type_line("")
    :out_of_range(field) => {
      @type_line("{rows[Int(field)].word} 1001")
      return false
    }
    :nonsense => {
      @type_line("powers 23")
      return false
    }
    :help => {
      @type_line("help")
      @print(help.text())
    }
    :show => {
      @type_line("show")
      @show()
    }
    :solve => {
      @type_line("solve")
      if @sheet[..12].any(hop => hop is none) { return false }
      @printed.add(results.render_solution(entries_of(@sheet)))
    }
    :recall => {
      @type_line("recall")
      if @recalled() == @sheet { return false }
      @sheet = @recalled()
      @show()
      if @recalled() != @sheet {
        @print("Type recall again to fill the blanks from earlier hops.")
      }
    }
    :save(file, is_yes) => return @saves(file, is_yes)
    :open(file, is_yes) => return @opens(file, is_yes)
  }

  true
}

fn Sitting.set(edit self, at: Int, hop: Hop?) {
  changed = rows[at]
  value = if hop is some(chosen) { "{changed.numbers[Int(chosen)]} {changed.unit}" } else { "off" }
  was = if @sheet[at] is some(before) { " (was {changed.numbers[Int(before)]})" } else { "" }
  @sheet[at] = hop
  @disk.last_entered[at] = hop
  @print("{changed.label}: {value.trim()}{was}")
  @print_results()
}

fn Sitting.saves(edit self, file: File, is_yes: Bool) -> Bool {
  @type_line("save {file.name}")
  if @sheet[..12].any(hop => hop is none) { return false }
  if @disk.reports.has(file) {
    @reply("{file.name} exists. Overwrite it?", is_yes)
    if not is_yes { return false }
  }

  @disk.reports[file] = @sheet
  @stored = (file, @sheet)
  @print("Saved {file.name}.")
  true
}

fn Sitting.opens(edit self, file: File, is_yes: Bool) -> Bool {
  @type_line("open {file.name}")
  opened = @disk.reports.get(file) else return false
  is_saved = @stored is some((report_file, sheet))
    and sheet == @sheet
    and @disk.reports.get(report_file) == @sheet
  if not @is_script and not is_blank(@sheet) and not is_saved {
    @reply("Replace the unsaved entries?", is_yes)
    if not is_yes { return false }
  }

  @sheet = opened
  @stored = (file, opened)
  @disk.last_entered = opened
  @show()
  true
}

fn Sitting.reply(edit self, question: Str, is_yes: Bool) {
  @print("{question} [y/N]")
  @type_line(if is_yes { "y" } else { "n" })
}

fn Sitting.show(edit self) {
  @print(entries_of(@sheet).render())
  @print_results()
}

fn Sitting.print_results(edit self) {
  text = results.render(entries_of(@sheet))
  if text != "" { @print(text) }
}
