// Takes a printed report apart.

pub const tie_note = "Note: a higher limit could break the tie.\n"
pub const too_close = "Too close to call at these chances: raise the limit.\n"
pub const equally_safe = "Equally safe at these chances.\n"

// Returns the words of each row of the table that follows this title.
pub fn rows_under(title: Str, report: Str) -> List<List<Text>> {
  (_, rest) = report.cut_text("\n{title}\n")
  (grid, _) = (rest else panic("there's no table '{title}'")).cut_text("\n\n")
  grid.lines()[1..].map(line => line.words().map(word => Text(word)))
}

// Returns the lines between a map's heading and its first table.
pub fn notes_under(name: Str, report: Str) -> List<Text> {
  (_, rest) = "\n{report}".cut_text("\n{name}: ")
  (opening, _) = (rest else panic("there's no report on {name}")).cut_text("\n\n")
  opening.lines()[1..].map(line => Text(line))
}

pub fn cells_of(line: Str) -> List<Text> {
  line.split_text("  ").map(cell => Text(cell.trim())).filter(cell => not cell.is_empty())
}

// Returns the cells of each line of a report, with the chances of loss left out.
pub fn without_chances(report: Str) -> List<List<Text>> {
  var lines = List<List<Text>>(), column: Int? = none
  for line in report.lines() {
    if line.is_empty() or line.starts_with("Not counted: ") { column = none }
    var cells = cells_of(line)
    if column is some(at) { _ = cells.remove(at) } else { column = cells.find("chance of loss") }
    if line.starts_with("Chance of loss: ") { cells = ["Chance of loss"] }
    if line.cut_text(", with a chance of ") is (opening, some(_)) { cells = [opening] }
    lines.push(cells)
  }

  lines
}

// Returns the chances in what `added_by` returned: the rows, what isn't counted, the range's two
// ends, and that of the pieces most at risk, if there are any.
pub fn chances_in(added: Str) -> List<Text> {
  var found = List<Text>()
  for line in added.lines()[2..] {
    if cells_of(line) is [_, chance] { found.push(chance) }
    if line.cut_text(", with a chance of ") is (_, some(chance)) { found.push(chance) }
    if line.strip_prefix("Chance of loss: at least ") is some(ends) {
      for end in ends.split_text(", at most ") { found.push(end) }
    }
  }

  found
}

// Returns the least and the most that a printed chance can stand for, and what they're out of.
pub fn read_back(chance: Str) -> (Int, Int, Int) {
  if chance.strip_prefix("1 in ") is some(n) {
    return (1, 1, n.replace(",", "").to_int() else panic("not a number"))
  }

  number = chance.trim_suffix("%").trim_suffix("...")
  digits = number.replace(".", "").to_int() else panic("not a number")
  places = (number.cut('.').1 else "").size
  (digits, digits + Int(chance.contains("...")), 100 * 10.pow(places))
}
