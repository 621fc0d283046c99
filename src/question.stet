// A question as it's saved, and the stages that it goes through.
import ../share/groups { Group }
import ../share/terms { Reason, Terms }
import ./panel { Panel, Ticket }

pub type Stage =
  | volunteering
  | sitting
  | finished(at: Moment)
  | withdrawn(at: Moment, reason: Reason)

pub data Question {
  manager_id: Text,
  posted_at: Moment,
  terms: Terms,
  seal: Text,
  stage: Stage = :volunteering,
  tickets_issued: Size = 0,
  panel: Panel = Panel {},

  // How many times an admin's change has removed one of its tickets, or moved one to another group.
  tickets_removed: Size = 0,
  tickets_moved: Size = 0,

  // Who has been disabled while they held an invitation, or a seat from which they hadn't voted.
  shut_out_ids: List<Text> = [],

  // Whom the roll lists for its building, or none if its volunteers state their own group, and how
  // many times a roll has been loaded. They're kept up to date only while it takes volunteers.
  on_roll: Headcount? = none,
  roll_loads: Size = 0,
}

pub data Headcount { students: Int, teachers: Int, staff: Int }

// The one ordering of a question's volunteers, and the seed that it came from.
pub data Draw { seed: Text, line: List<Ticket>, at: Moment }

pub type RemarkText = Text
  where not it.is_blank() and it.char_count() <= 2_000, "Write a message of up to 2,000 characters."

// Something that one panelist has said to the others.
pub data Remark { author_id: Text, text: RemarkText, at: Moment }

// This goes by the clock as well as the stage, since the draw itself may run a little late.
pub fn Question.is_open(self, now: Moment) -> Bool {
  claim if now >= @terms.draw_at or @stage != :volunteering { not result }

  @stage is :volunteering and now < @terms.draw_at
}

// Returns whether this member could still answer an invitation or use a seat. It goes by the clock
// too, since a lapse or a finish may run a little late.
pub fn Question.keeps_seat_for(self, member_id: Str, now: Moment) -> Bool {
  offer = @panel.offer_to(member_id) else return false
  @stage is :sitting and match offer.standing {
    :invited => now < offer.reply_by
    :seated => now < @terms.decide_by
    :declined | :lapsed => false
  }
}

// A seat that's on offer isn't empty.
pub fn Question.has_empty_seat(self, group: Group) -> Bool {
  @panel.seats_held(group) < @terms.seats.for_group(group)
}

pub fn Question.ended_at(self) -> Moment? {
  match @stage {
    :volunteering | :sitting => none
    :finished(at) | :withdrawn(at, _) => at
  }
}

// When something next has to happen without anyone's asking.
pub fn Question.next_deadline(self) -> Moment? {
  match @stage {
    :volunteering => @terms.draw_at
    :sitting => @panel.first_reply_due() else @terms.decide_by
    :finished(_) | :withdrawn(_, _) => none
  }
}
