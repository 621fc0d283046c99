// The campus's roll as a CSV file. There's no store here.
import csv
import unicode
import ../share/groups { Group }
import ./mailboxes
import ./likeness

pub const max_people = 30_000
const max_problems = 100

// What a roll says of one person. Their buildings are sorted, and each is there once.
pub data Entry { address: Text, group: Group, building_ids: List<Text> }

pub data Problem { line: Int, text: Text }

// Why a file isn't a roll. It has the first of its problems, and a count of the rest.
pub data Refusal { problems: List<Problem> = [], more: Int = 0 }

fn Refusal.add(edit self, line: Int, text: Str) {
  if @problems.size < max_problems { @problems.push(Problem { line, text }) } else { @more += 1 }
}

// ## Reading

// Returns a file's people by their mailboxes. `buildings` has the listed ones' names, by id.
pub fn parse(bytes: [u8], buildings: Map<Text, Text>) -> Map<Text, Entry> fails Refusal {
  (strict, separator) = repair(decode(bytes))
  var rows = csv.reader(strict, separator), reading = Reading {}
  for id, name in buildings { reading.ids_by_key[likeness.key(name)] = id }
  reading.add_rows(edit rows) catch e {
    reading.refusal.add(e.line, "The file can't be read from here on: {e.kind.message()}.")
  }

  if not reading.refusal.problems.is_empty() { fail take reading.refusal }
  take reading.people
}

// What Windows-1252 has at 0x80 to 0x9f. Elsewhere it's Latin-1.
const windows_marks: List<Char> =
  "€\u{81}‚ƒ„…†‡ˆ‰Š‹Œ\u{8d}Ž\u{8f}\u{90}‘’“”•–—˜™š›œ\u{9d}žŸ".chars.list()

// Excel saves in Windows-1252 unless it's asked for UTF-8.
fn decode(bytes: [u8]) -> Text {
  unmarked = bytes.strip_prefix("\u{feff}") else bytes
  if unmarked.utf8() is some(text) { return text }
  var decoded = ""
  for byte in unmarked {
    decoded.push_char(if byte is 0x80..=0x9f { windows_marks[byte - 0x80] } else { Char(byte) })
  }

  decoded
}

const separators: List<csv.Separator> = [',', ';', '\t']
const leniency = csv.Leniency { quotes: :allow_stray, trim_around_quotes: true }

// Returns strict CSV, and its separator. That's the one that gives the header an email column,
// since the semicolons between buildings would mislead a guess from the other rows.
fn repair(text: Str) -> (Text, csv.Separator) {
  for separator in separators {
    strict = csv.repair(text, separator, leniency)
    if has_email_column(strict, separator) { return (strict, separator) }
  }

  (csv.repair(text, ',', leniency), ',')
}

fn has_email_column(text: Str, separator: csv.Separator) -> Bool {
  var rows = csv.reader(text, separator)
  has_header = next_row(edit rows) catch _ { return false }
  has_header and titles_in(rows.row).has("email")
}

fn titles_in(header: [Text]) -> List<Text> { header.map(cell => unicode.trim(cell).lower_ascii()) }

// Where the three columns are, and what each column is called.
data Columns { email: Int, group: Int, buildings: Int, titles: List<Text> }

type Reading {
  people: Map<Text, Entry> = Map(),
  refusal: Refusal = Refusal {},
  first_lines: Map<Text, Int> = Map(),  // by mailbox
  ids_by_key: Map<Text, Text> = Map(),
  ids_by_spelling: Map<Text, Text> = Map(),  // A name's key is slow to work out on every line.
}

fn Reading.add_rows(edit self, edit rows: csv.Reader) {
  if not next_row(edit rows) { return @refusal.add(1, "The file is empty.") }
  header_line = rows.line
  columns = @find_columns(rows.row, header_line) else return
  var count = 0
  while next_row(edit rows) {
    count += 1
    if count > max_people {
      // This is told however many problems came before it.
      text = "A roll can have at most {max_people.with_commas()} people, and this is one more."
      return @refusal.problems.push(Problem { line: rows.line, text })
    }

    @add_person(rows.row, columns, rows.line)
  }

  if count == 0 {
    @refusal.add(header_line, "There's nobody under this header.")
  }
}

// A spreadsheet saves a blank line as a row of empty cells.
fn next_row(edit rows: csv.Reader) -> Bool {
  while rows.next() {
    if not are_blank(rows.row) { return true }
  }

  false
}

fn are_blank(cells: [Text]) -> Bool { cells.all(cell => unicode.trim(cell).is_empty()) }

fn Reading.find_columns(edit self, header: [Text], line: Int) -> Columns? {
  email = @find_column(header, "email", line)
  group = @find_column(header, "group", line)
  buildings = @find_column(header, "buildings", line)
  Columns {
    email: try email,
    group: try group,
    buildings: try buildings,
    titles: titles_in(header),
  }
}

fn Reading.find_column(edit self, header: [Text], name: Str, line: Int) -> Int? {
  titles = titles_in(header)
  match titles.count(title => title == name) {
    0 => @refusal.add(line, "The header has no “{name}” column.")
    1 => return titles.find_where(title => title == name)
    else => @refusal.add(line, "The header has more than one “{name}” column.")
  }

  none
}

fn Reading.add_person(edit self, row: [Text], columns: Columns, line: Int) {
  if stray_value(row, columns) is some(problem) { @refusal.add(line, problem) }
  (address, group_name) = (value_at(row, columns.email), value_at(row, columns.group))
  mailbox = @read_mailbox(address, line)
  group = Group.from_name(group_name.lower_ascii())
  if group is none {
    @refusal.add(line, "{quoted(group_name)} isn't student, teacher or staff.")
  }

  building_ids = @read_buildings(value_at(row, columns.buildings), line)
  if mailbox is some(key) and group is some(known) {
    @people[key] = Entry { address, group: known, building_ids }
  }
}

// With a comma for a semicolon, someone would otherwise lose a building unnoticed. A spreadsheet
// pads the header with empty cells to the width of such a row.
fn stray_value(row: [Text], columns: Columns) -> Text? {
  for column in columns.buildings + 1..row.size {
    value = unicode.trim(row[column])
    if value.is_empty() { continue }
    title =
      columns.titles.get(column) else return "There are more values than the header has columns."
    if title.is_empty() { return "{quoted(value)} is in a column that has no name." }
  }

  none
}

// A spreadsheet may leave off the empty cells at the end of a row.
fn value_at(row: [Text], column: Int) -> Text {
  cell = row.get(column) else return ""
  Text(unicode.trim(csv.unescape_formula(cell)))
}

fn Reading.read_mailbox(edit self, address: Str, line: Int) -> Text? {
  if not mailboxes.is_address(address) {
    @refusal.add(line, "{quoted(address)} isn't an email address.")
    return none
  }

  mailbox = mailboxes.key(address)
  first: Int = @first_lines.get_or_insert(mailbox, line)
  if first != line {
    @refusal.add(line, "{quoted(address)} repeats the mailbox on line {first}.")
  }

  mailbox
}

fn Reading.read_buildings(edit self, cell: Str, line: Int) -> List<Text> {
  var ids = List<Text>()
  for part in cell.split(';') {
    name = unicode.trim(part)
    if name.is_empty() { continue }
    if @building_id(name) is some(id) {
      if not ids.has(id) { ids.push(id) }
    } else {
      @refusal.add(line, "{quoted(name)} isn't a listed building.")
    }
  }

  ids.sort()
  ids
}

fn Reading.building_id(edit self, name: Str) -> Text? {
  if @ids_by_spelling.get(name) is some(id) { return copy id }
  found = copy try @ids_by_key.get(likeness.key(name))
  @ids_by_spelling[name] = found
  found
}

fn quoted(value: Str) -> Text {
  start = value.first_bytes(254)
  if start.size < value.size { "“{start}…”" } else { "“{value}”" }
}

// ## Writing

// Returns a file that `parse` reads back, and in which a spreadsheet runs no formula.
pub fn format(people: [Entry], buildings: Map<Text, Text>) -> Text {
  var sheet = csv.Writer.for_people(',')
  sheet.write_row(["email", "group", "buildings"])
  for person in people {
    // U+037E compares as a semicolon does, but doesn't cut a name in two.
    used = person.building_ids.map(id => {
      (buildings.get(id) else panic("a roll's buildings stay listed")).replace(";", "\u{37e}")
    })

    sheet.write_row([copy person.address, Text(person.group.name), used.join("; ")])
  }

  "\u{feff}{sheet.take_text()}"
}
