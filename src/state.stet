// What the server saves. Rows are held in memory, and each change is synced to a log on disk before
// the reply is sent. rules.stet has the rules that every change has to follow, and roll_lines.stet
// finds the lines of the roll.
part roll_lines
part rules

import server/members
import server/private_rows { Private }
import server/saved_state
import server/store
import ../share/groups { Group }
import ./conditions
import ./consistency
import ./mailboxes
import ./panel { Ticket }
import ./question { Draw, Headcount, Question, Remark }
import ./roles { Role }
import ./roll_file { Entry }
import ./tally { Ballot }

// A form shows the message that follows each `where`.
pub type UserName = Text
  where not it.is_blank() and it.char_count() <= 100, "Enter a name of up to 100 characters."

pub type BuildingName = Text
  where not it.is_blank() and it.char_count() <= 60, "Enter a name of up to 60 characters."

pub type State {
  pub names: store.Table<Text, UserName> = store.Table(),          // by member
  pub groups: store.Table<Text, Group> = store.Table(),            // by member
  pub buildings: store.Table<Text, BuildingName> = store.Table(),  // by id

  // By building and member. The row is when they said that they use it.
  pub building_users: store.Table<(Text, Text), Moment> = store.Table(),

  // The campus's roll, by line key, and how many times one has been loaded. Once there is one, it
  // takes the place of `groups` and `building_users`, so ask `group_of` and `uses_building`.
  pub roll: store.Table<Text, RollLine, store.InMemory, RollIndexes> = store.Table(),
  pub roll_loads: Size = 0,

  // by id
  pub questions: store.Table<Text, Question, store.InMemory, QuestionIndexes> = store.Table(),

  // By question and member, so nobody can have two tickets in one draw.
  pub tickets: store.Table<(Text, Text), Ticket, store.InMemory, TicketIndexes> = store.Table(),

  // By question. Anyone who read a seed before its draw could work out which tickets will win.
  pub seeds: store.Table<Text, Private<Text>> = store.Table(),
  pub draws: store.Table<Text, Draw> = store.Table(),  // by question

  // By question and member, so nobody can vote twice.
  pub ballots: store.Table<(Text, Text), Private<Ballot>> = store.Table(),

  // By question and id. Their owner is the question.
  pub remarks: store.Table<(Text, Text), Private<Remark>> = store.Table(),
}

pub State is store.Tables

// `member_id` is the one account that's on the roll by this line, if there is one.
pub data RollLine { entry: Entry, member_id: Text? = none }

pub data RollIndexes {
  mailbox: store.Index<Text>,
  member: store.Index<Text>,
  building: store.Index<(Text, Text)>,  // by building and the group's name
}

pub RollIndexes is store.Indexes<Text, RollLine> {
  fn add_keys(edit self, _key: Text, line: RollLine) {
    claim every id: Text {
      @member.has(id) == ((old @member).has(id) or line.member_id == id)
    }

    @mailbox.add(mailboxes.key(line.entry.address))
    if line.member_id is some(member_id) { @member.add_unique(member_id) }
    for id in line.entry.building_ids { @building.add((id, line.entry.group.name)) }
  }
}

pub data QuestionIndexes {
  building: store.Index<Text>,
  current: store.Index<Moment>,  // by when it was posted
  ended: store.Index<Moment>,
  due: store.Due,
}

pub QuestionIndexes is store.Indexes<Text, Question> {
  fn add_keys(edit self, _id: Text, question: Question) {
    @building.add(question.terms.building_id)
    @due.add(question.next_deadline())
    if question.ended_at() is some(at) { @ended.add(at) } else { @current.add(question.posted_at) }
  }
}

pub data TicketIndexes {
  member: store.Index<Text>,
  group: store.Index<(Text, Text)>,  // by question and the group's name
}

pub TicketIndexes is store.Indexes<(Text, Text), Ticket> {
  fn add_keys(edit self, key: (Text, Text), ticket: Ticket) {
    @member.add(ticket.member_id)
    @group.add((key.0, ticket.group.name))
  }
}

pub fn State.takes_volunteers(self, question_id: Str, now: Moment) -> Bool {
  // The code and the rules both call this, so only a claim of its own would notice a mistake.
  claim result
    == (@questions.row(question_id) is some(saved)
      and saved.stage is :volunteering
      and now < saved.terms.draw_at)

  @questions.get(question_id) is some(question) and question.is_open(now)
}

pub fn State.has_roll(self) -> Bool { @roll_loads > 0 }

pub fn State.group_of(self, member_id: Str) -> Group? {
  if @has_roll() { @entry_of(member_id)?.group } else { @groups.get(member_id) }
}

pub fn State.uses_building(self, member_id: Str, building_id: Str) -> Bool {
  if not @has_roll() { return @building_users.has((building_id, member_id)) }
  @entry_of(member_id) is some(entry) and entry.building_ids.has(building_id)
}

// Returns none if there's no roll.
pub fn State.headcount(self, building_id: Str) -> Headcount? {
  if not @has_roll() { return none }
  Headcount {
    students: @count_listed(building_id, :student),
    teachers: @count_listed(building_id, :teacher),
    staff: @count_listed(building_id, :staff),
  }
}

pub fn State.roll_names(self, building_id: Str) -> Bool {
  Group.all.any(group => @count_listed(building_id, group) > 0)
}

fn State.count_listed(self, building_id: Str, group: Group) -> Int {
  @roll.count_by(it => it.building, (building_id, group.name))
}

pub fn State.building_of(self, question: Question) -> Text {
  @buildings.get(question.terms.building_id) else panic("a question's building stays listed")
}

pub const database = saved_state.Database<State>.new()

// Users sign in with an email address that they've shown is theirs. Their session is in a cookie.
pub const store_options: saved_state.Options = saved_state.Options {
  members: members.Options {
    token_transport: :cookie,
    names: :confirmed_emails,
    top_role: Role.admin.rank(),  // so that an admin who leaves can be removed by another
  },
  max_change_bytes: 1 << 30,  // A whole roll is saved in one change.
}
