import ./helpers/rolls { bad_lines, roll_a }

const header = "email,group,buildings\n"

fn listed() -> Map<Text, Text> {
  Map.of([("l", "Library"), ("p", "Pool"), ("z", "Zoë’s Hall")], it => (Text(it.0), Text(it.1)))
}

fn read(file: [u8]) -> List<Text> {
  parse(file, listed())
    .values()
    .map(it => "{it.address} {it.group.name} {it.building_ids.join("")}")
}

fn problems(file: [u8]) -> List<Text> {
  _ = parse(file, listed()) catch e { return e.problems.map(it => "{it.line}: {it.text}") }
  []
}

test "a roll is read whatever its line ends, with or without a byte-order mark" {
  expect read(each("", "\u{feff}") + roll_a.replace("\n", each("\n", "\r\n", "\r"))) == [
    "Ann@Example.com student lp",
    "bo@example.com student l",
    "cy@example.com teacher l",
    "di@example.com staff l",
    "ed@example.com student p",
    "flo@example.com teacher l",
    "gil@example.com staff ",
  ]
}

test "other columns, blank lines, case, spaces and the separator make no difference" {
  expect read(
    each(
      "\n,,\n BUILDINGS ,x,x,,\u{a0}Group, eMail\n \n,,,,,\n pool ;;LIB\u{200b}RARY; Pool;,1,2,, STAFF , a@b.org \n",
      "email;group;buildings\na@b.org;staff;\"Pool; Library\"",
      "email\tgroup\tbuildings\na@b.org\tstaff\tPool; Library",
      "email,group,buildings,note\na@b.org, \"staff\" ,Pool;Library,6\" tall,,",
      "\"Full\nname\";email;group;buildings\nAl;a@b.org;staff;\"Pool; Library\"",
      "a;b;c;d;e,email,group,buildings\nAl,a@b.org,staff,Pool; Library",
    )
  ) == ["a@b.org staff lp"]
}

test "an empty cell needs no column name, and nor does one to the left of the buildings" {
  expect read(
    each(
      "email,group,buildings,\nbo@b.org,student,Library; Pool,",
      ",email,group,buildings\n1,bo@b.org,student,Library; Pool",
    )
  ) == ["bo@b.org student lp"]
}

expect read("email,group,buildings,note\nbo@b.org,student,Library,Pool") == ["bo@b.org student l"]
expect read("{header}a@b.org,staff") == ["a@b.org staff "]

// A column besides the three. Its title or its value may be nothing but spaces.
data Extra { is_named: Bool, is_filled: Bool, is_padded: Bool }

fn Extra.cell(self, text: Str, has_text: Bool) -> Text {
  if has_text { text } else if @is_padded { " \u{a0}" } else { "" }
}

test "however a roll is laid out, a value after the buildings is under a name or is refused" (
  left: List<Extra>,
  between: List<Extra>,
  right: List<Extra>,
  is_header_trimmed: Bool,
) {
  titles = [left, between, right].map(extras => extras.map(it => it.cell("note", it.is_named)))
  values = [left, between, right].map(extras => extras.map(it => it.cell("Pool", it.is_filled)))
  var top = titles[0] + ["email", "buildings"] + titles[1] + ["group"] + titles[2]
  while is_header_trimmed and top.last() == "" { _ = top.pop() }
  row = values[0] + ["a@b.org", "Library"] + values[1] + ["staff"] + values[2]
  separator = each(",", ";", "\t")
  file = "{top.join(separator)}\n{row.join(separator)}"
  if (between + right).any(it => it.is_filled and not it.is_named) {
    expect parse(file, listed()) fails e and e.problems.map(it => it.line) == [2]
  } else {
    expect read(file) == ["a@b.org staff l"]
  }
}

test "a file in Windows-1252 keeps its accents and quotes" {
  expect read(concat([header, "a@b.org,staff,Zo", [0xeb, 0x92], "s  hall"])) == ["a@b.org staff z"]
}

test "each problem is named with its line" {
  expect problems(roll_a + bad_lines) == [
    "9: “BO+2@example.com” repeats the mailbox on line 3.",
    "10: “visitor” isn't student, teacher or staff.",
    "11: “Gym” isn't a listed building.",
  ]

  expect problems("\n{header}a@b.org,,\"Pool;\nLab\"\n\nA@b.org,staff,Pool,Library\n,staff,\n\"")
    == [
      "3: “” isn't student, teacher or staff.",
      "3: “Lab” isn't a listed building.",
      "6: There are more values than the header has columns.",
      "6: “A@b.org” repeats the mailbox on line 3.",
      "7: “” isn't an email address.",
      "8: The file can't be read from here on: a quote isn't closed.",
    ]
}

expect problems("email,group,buildings,\na@b.org,staff,Library, Pool")
  == ["2: “Pool” is in a column that has no name."]

test "an address has to be one that can join and be mailed" {
  address = each("ann", "ann@", "ann@b", "a n@b.org", "a@b@c.org", "Ann <a@b.org>", "a%c.org@b.org")
  expect problems("{header}{address},staff,") == ["2: “{address}” isn't an email address."]
}

test "a roll needs each column once, and somebody on it" {
  expect problems(each("", " \n,,\n")) == ["1: The file is empty."]
  expect problems("{header},,\n") == ["1: There's nobody under this header."]
  expect problems("\nemail,Email,group\na@b.org,a@b.org,staff") == [
    "2: The header has more than one “email” column.",
    "2: The header has no “buildings” column.",
  ]
}

fn crowd(size: Size, group: Str) -> Text {
  header + List.filled_by(size, n => "p{n}@b.org,{group},").join("\n")
}

test "the first 100 problems are shown, and the rest are counted" {
  expect parse(crowd(130, "guest"), listed()) fails e
    and e.problems.map(it => it.line) == List.filled_by(100, n => n + 2)
    and e.more == 30
}

test "a roll has at most 30,000 people, and other problems don't hide that" {
  set_time_limit(2m)
  expect read(crowd(30_000, "staff") + "\n,,\n").size == 30_000
  too_many = "30002: A roll can have at most 30,000 people, and this is one more."
  expect problems(crowd(30_001, "staff")) == [too_many]
  expect problems(crowd(30_001, "guest")).last() == too_many
}

test "any bytes give people or problems" (has_header: Bool, bytes: List<u8>) {
  file = concat([if has_header { header } else { "" }, bytes])
  expect not problems(file).is_empty() or not read(file).is_empty()
}

table Mark  | text: Str {
  letter    | "é"
  digit     | "1"
  equals    | "="
  plus      | "+"
  minus     | "-"
  tick      | "'"
  at        | "@"
  quote     | "\""
  comma     | ","
  semicolon | ";"
  space     | " "
  newline   | "\n"
}

test "what's written reads back, however odd its buildings' names are" (
  first: List<Mark>,
  second: List<Mark>,
  group: Group,
) {
  buildings = Map.of([("a", first), ("b", second)], ((id, marks)) => {
    (Text(id), marks.map(it => Text(it.text)).join("") + id)
  })

  people: List<Entry> = [
    Entry { address: "=Ann+x@b.org", group, building_ids: ["a", "b"] },
    Entry { address: "'=bo@b.org", group, building_ids: [] },
    Entry { address: "'zoë@b.org", group, building_ids: ["b"] },
  ]

  expect parse(format(people, buildings), buildings).values() == people
}
