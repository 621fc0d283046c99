// The people and the question that most scenes begin with.
import calls { Edit, ExportCall, Seen }
import test_tabs { BrowserTab, css }
import server/scenarios { TestClient, anonymous, day, start, wait }
import ../../share/groups { Group, Seats }
import ../../share/terms { Option, Terms, Title }
import ../buildings
import ../draws { Record }
import ../manage
import ../panel { Standing }
import ../parts { OwnPart }
import ../people
import ../profile
import ../questions { Report }
import ../seats
import ../volunteering
import ./accounts { invited, joined, signed_in, signed_in_at }

// Has the admin add a building, and returns its id.
pub fn added_building(name: Str) -> Text {
  admin = signed_in("admin")
  admin.send(Server.buildings.add(name))
  copy (admin.send(Server.buildings.list()).first_where(it => it.name == name)
    else panic("not listed")).id
}

// Mo has posted the question `id`, about the library.
pub data Campus { mo: TestClient, library: Text, id: Text }

// A scene starts just after this.
pub const monday = Moment.epoch() + 1_803_891_600s
pub const tuesday = monday + day
pub const wednesday = monday + day * 2
pub const friday = monday + day * 4

// The draw is on Tuesday morning, there are 12 hours to answer, and voting ends on Friday morning.
pub fn library_terms(
  building_id: Str,
  students: Int = 2,
  teachers: Int = 1,
  staff: Int = 1,
) -> Terms {
  Terms {
    building_id,
    title: "How should the roof be replaced?",
    options: [
      Option { title: "Close for a month" },
      Option { title: "Work nights" },
      Option { title: "Wait for summer" },
    ],
    seats: Seats { students, teachers, staff },
    draw_at: tuesday,
    reply_hours: 12,
    decide_by: friday,
  }
}

pub fn Campus.new(students: Int = 2, teachers: Int = 1, staff: Int = 1) -> Campus {
  ((mo, _), library) = (invited("mo", :manager), added_building("Library"))
  id = mo.send(Server.manage.post(library_terms(library, students, teachers, staff)))
  Campus { mo, library, id }
}

// Has Mo post another question. Apart from its title, it has `library_terms`, as `adjust` leaves
// them.
pub fn Campus.post_another(
  self,
  title: Title = "Lifts?",
  adjust: fn(edit Terms) = change_nothing,
) -> Campus {
  var terms = Terms { ..library_terms(@library), title }
  adjust(edit terms)
  Campus { ..self, id: @mo.send(Server.manage.post(terms)) }
}

pub fn change_nothing(edit _terms: Terms) {}

// Has Mo edit the question.
pub fn Campus.revise(self, adjust: fn(edit Terms)) {
  saved = @report().terms
  var typed = copy saved
  adjust(edit typed)
  _ = @mo.send(Server.manage.update(@id, Edit.of(saved, typed)))
}

// What a visitor is told.
pub fn Campus.report(self) -> Report { anonymous().send(Server.questions.get(@id)) }

// For students, teachers and staff.
pub fn Campus.volunteer_counts(self) -> List<Int> { @report().makeup.map(it => it.volunteers) }

pub fn Campus.part_of(self, member: TestClient) -> OwnPart {
  member.send(Server.parts.in_question(@id))
}

pub fn Campus.library_user(self, name: Str, group: Group) -> TestClient {
  member = joined(name)
  @use_library(member, group)
  member
}

fn Campus.use_library(self, member: TestClient, group: Group) {
  member.send(Server.profile.choose_group(group))
  member.send(Server.profile.set_building(@library, true))
}

pub fn Campus.entering(self) -> ExportCall<()> {
  Server.volunteering.enter(@id, Seen.of(@report().terms))
}

pub fn Campus.volunteer(self, name: Str, group: Group) -> TestClient {
  member = @library_user(name, group)
  member.send(@entering())
  member
}

// A student who volunteers from an address that may share a mailbox, as an earlier release allowed.
// Only ADMIN_EMAIL can still make such an account.
pub fn Campus.earlier_volunteer(self, address: Str) -> TestClient {
  start(["ADMIN_EMAIL={address}"])
  admin = signed_in("admin")
  newest = copy (admin.send(Server.people.list()).last() else panic("just added"))
  admin.send(Server.people.set_role(newest.id, :member))
  member = signed_in_at(address)
  @use_library(member, :student)
  member.send(@entering())
  member
}

// Has this many of each group volunteer, and returns them in the order of their tickets. They're
// named student1, teacher1 and so on.
pub fn Campus.volunteers(self, students: Int, teachers: Int, staff: Int) -> List<TestClient> {
  var everyone = List<TestClient>()
  for (group, count) in [
    (Group.student, students),
    (Group.teacher, teachers),
    (Group.staff, staff),
  ] {
    for n in 1..=count { everyone.push(@volunteer("{group.name}{n}", group)) }
  }

  everyone
}

pub fn Campus.record(self) -> Record { anonymous().send(Server.draws.record(@id)) }

// A group's standings, in the order that it was drawn.
pub fn Campus.standings(self, group: Group) -> List<Standing?> {
  places = @record().drawn?.places else []
  places.filter(place => place.group == group).map(place => place.standing)
}

// Each group's seats that are taken, on offer and empty.
pub fn Campus.seat_counts(self) -> List<(Int, Int, Int)> {
  @report().makeup.map(it => (it.seated, it.invited, it.empty))
}

// Picks a group out of what `volunteers` returned, in the order that it was drawn.
pub fn Campus.in_line(self, everyone: [TestClient], group: Group) -> List<TestClient> {
  places = @record().drawn?.places else []
  places.filter(place => place.group == group).map(place => copy everyone[place.ticket - 1])
}

pub fn Campus.tab_of(self, person: TestClient) -> BrowserTab { person.open_tab("/questions/{@id}") }

// The parts of a question's page that tell of what could sway its panel.
pub table Disclosure | selector: Str {
  admin_changes      | ".admin-changes p"
  roll_facts         | ".roll-facts p"
}

// What a visitor reads there.
pub fn Campus.disclosed(self, part: Disclosure) -> List<Text> {
  tab = @tab_of(anonymous())
  lines = tab.texts(css(part.selector))
  tab.close()
  lines
}

// Has no more people volunteer than there are seats, waits for the draw, and has them all accept.
pub fn Campus.seated(self, students: Int, teachers: Int) -> List<TestClient> {
  everyone = @volunteers(students, teachers, staff: 0)
  wait(day)
  for member in everyone { member.send(Server.seats.accept(@id)) }
  everyone
}
