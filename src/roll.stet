// What admins do with the campus's roll: preview one, load it, and get it back.
import calls { Seen }
import server/backend { Request, Staff, Tx }
import server/members { Members }
import ./access
import ./admin_changes
import ./directory
import ./mailboxes
import ./matching
import ./roll_file
import ./roll_file { Entry, Refusal }
import ./state { database, RollLine, State }

// A request needs some limit. This leaves over 2,000 bytes for each person on the largest roll.
pub type RollUpload = calls.Upload<64_000_000>

// How many people are on the roll, which is 0 until one is loaded.
export query size(_: Staff, db: State) -> Int { db.roll.size() }

export query download(_: Staff, db: State) -> Text {
  if not db.has_roll() { fail calls.not_found("No roll has been loaded.") }
  roll_file.format(db.roll.all().map(row => row.value().entry), building_names(db))
}

pub data Changes { added: Int, dropped: Int, changed: Int }
pub type Preview = ready(Changes) | refused(Refusal)

// This saves nothing, and is only a mutation so that it can take a file. It mustn't look at
// tickets, or an admin could find out who has volunteered by trying rolls that leave someone out.
export mutation preview(_: Staff, request: Request, file: RollUpload) -> Preview {
  database.read(request, db => preview_of(db, file))
}

fn preview_of(db: State, file: RollUpload) -> Preview {
  people = roll_file.parse(file.bytes, building_names(db)) catch refusal {
    return :refused(refusal)
  }

  :ready(changes(db, people))
}

// `seen` keeps the admin from confirming numbers that another load has since made untrue.
export mutation load(
  staff: Staff,
  edit db: State,
  edit tx: Tx,
  file: RollUpload,
  seen: Seen<Changes>,
) {
  _ = access.over_accounts(db, tx, staff)
  people = roll_file.parse(file.bytes, building_names(db)) catch refusal {
    fail calls.invalid("Line {refusal.problems[0].line}: {refusal.problems[0].text}")
  }

  seen.check_unchanged(
    changes(db, people),
    message: "Another roll has been loaded since your preview. Check the numbers again.",
  )

  replace_lines(edit db, people, tx.members)
  db.roll_loads += 1
  admin_changes.record_load(edit db, tx.now)
  admin_changes.follow_roll(edit db, edit tx)
}

fn building_names(db: State) -> Map<Text, Text> {
  Map.of(db.buildings.all().to_list(), ((id, name)) => (copy id, Text(name)))
}

fn changes(db: State, people: Map<Text, Entry>) -> Changes {
  var kept = 0, changed = 0
  for mailbox, now in people {
    (_, was) = db.line_at(mailbox) else continue
    kept += 1
    if differ(was.entry, now) { changed += 1 }
  }

  Changes { added: people.size - kept, dropped: db.roll.size() - kept, changed }
}

fn differ(was: Entry, now: Entry) -> Bool {
  was.group != now.group
    or was.building_ids != now.building_ids
    or not mailboxes.is_same_address(was.address, now.address)
}

fn replace_lines(edit db: State, people: Map<Text, Entry>, everyone: Members) {
  // Each new line's key is its mailbox, so this also removes those that were filed another way.
  for line_key in db.roll.all().keys() {
    if not people.has(line_key) { db.roll.remove(line_key) }
  }

  accounts = directory.all_accounts(everyone)
  for mailbox, entry in people {
    line = RollLine { entry, member_id: matching.holder(entry, accounts.get(mailbox) else []) }
    if db.roll.get(mailbox) != line { db.roll.put(mailbox, line) }
  }
}
