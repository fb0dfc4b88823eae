// What the help command prints.
import unicode
import ./entries { Field }

const usage: List<List<Text>> = [
  ["23", "answer the question that is being asked"],
  ["power 23", "set or change any entry, at any time"],
  ["power", "edit an entry's present value"],
  ["spacing off", "turn off spacing, div-gain or separation"],
  ["show", "print the entries and the results"],
  ["solve", "find the lowest power that meets the target, in half decibels"],
  ["recall", "bring back the last worksheet, or fill the blanks from earlier hops"],
  ["save FILE", "save the finished worksheet as a plain report"],
  ["open FILE", "replace the entries with those of a saved report"],
  ["Up, Ctrl-R", "step or search through earlier entries, from any session"],
  ["quit", "leave, as Ctrl-D does"],
]

pub fn text() -> Text {
  fields = Field.all.map(field => {
    row: List<Text> = [field.word, field.label, field.quantity.describe_range()]
    row
  })

  """
    {unicode.format_table(usage, [])}
    {unicode.format_table(fields, [])}
    The rain rate is the one that is exceeded for 0.01 % of the year. The roughness
    is 4 over water or very smooth ground, 1 for average ground, 0.25 in mountains.

    The three diversity entries are optional, and are off until you set them. Give a
    spacing for a second receive antenna, a separation for a second channel, or both.
    Each cuts the multipath outage, but not the rain's. div-gain is the second
    antenna's gain, which counts as equal to rx-gain while it is off.
    recall brings diversity back only on a worksheet with no entries.

    """
}
