// Who is offered a panel's seats. This is plain arithmetic on the drawn order, with no store or
// clock.
import ../share/groups { Group, Seats }

// A volunteer's place in a question's draw.
pub data Ticket { number: Int, member_id: Text, group: Group }

// An invitation lapses if it isn't answered in time.
pub type Standing = invited | seated | declined | lapsed

pub data Offer { member_id: Text, group: Group, standing: Standing, reply_by: Moment }

// A seat is kept for someone while they decide whether to take it.
pub fn Offer.holds_seat(self) -> Bool { @standing is :invited | :seated }

// This goes by the clock as well as the standing, since a lapse may run a little late.
pub fn Offer.has_run_out(self, now: Moment) -> Bool {
  @standing is :lapsed or (@standing is :invited and now >= @reply_by)
}

// Every offer that has been made, oldest first. Those that were turned down stay, so that nobody is
// asked twice.
pub data Panel { offers: List<Offer> = [] }

// The rules call the next three too, so only their own claims would notice a mistake in them.
pub fn Panel.offer_to(self, member_id: Str) -> Offer? {
  claim if result is some(offer) { @offers.has(offer) and offer.member_id == member_id }
  claim (result is not none) == @has_asked(member_id)

  @offers.first_where(offer => offer.member_id == member_id)
}

pub fn Panel.has_asked(self, member_id: Str) -> Bool {
  claim result == any offer in @offers { offer.member_id == member_id }

  @offers.any(offer => offer.member_id == member_id)
}

pub fn Panel.seats_held(self, group: Group) -> Int {
  claim result == @count_with(group, :invited) + @count_with(group, :seated)

  @offers.count(offer => offer.group == group and offer.holds_seat())
}

pub fn Panel.count_with(self, group: Group, standing: Standing) -> Int {
  @offers.count(offer => offer.group == group and offer.standing == standing)
}

pub fn Panel.first_reply_due(self) -> Moment? {
  @offers.filter(offer => offer.standing is :invited).map(offer => offer.reply_by).min()
}

// Offers each free seat to the first person of its group in `line` who hasn't been asked yet. The
// same call makes the first panel and replaces someone who has passed.
pub fn Panel.fill(edit self, line: [Ticket], seats: Seats, reply_by: Moment) {
  // Nobody loses a seat that they had.
  claim @offers.size >= old @offers.size
  claim every i in 0..(old @offers).size { @offers[i] == (old @offers)[i] }

  // Nobody is given a second seat, or asked again after they've passed.
  claim every k in (old @offers).size..@offers.size {
    every i in 0..k { @offers[i].member_id != @offers[k].member_id }
  }

  // No group is given more seats than it has.
  claim every group: Group {
    @seats_held(group) <= max((old self).seats_held(group), seats.for_group(group))
  }

  // No seat is left empty while someone of its group is waiting.
  claim every ticket in line {
    @has_asked(ticket.member_id) or @seats_held(ticket.group) >= seats.for_group(ticket.group)
  }

  // Each new offer has the deadline that was asked for.
  claim every k in (old @offers).size..@offers.size { @offers[k].reply_by == reply_by }

  // Each new offer is an invitation to someone in the line, and skips nobody of their group.
  claim every k in (old @offers).size..@offers.size {
    @offers[k].standing is :invited and @is_in_turn(line, @offers[k])
  }

  for ticket in line {
    Ticket { member_id, group, .. } = ticket
    if @seats_held(group) < seats.for_group(group) and not @has_asked(member_id) {
      @offers.push(Offer { member_id, group, standing: :invited, reply_by })
    }
  }
}

spec fn Panel.is_in_turn(self, line: [Ticket], offer: Offer) -> Bool {
  any at in 0..line.size {
    line[at].member_id == offer.member_id
      and line[at].group == offer.group
      and every ahead in 0..at {
        line[ahead].group != offer.group or @has_asked(line[ahead].member_id)
      }
  }
}

// Records the answer of someone who holds a seat. It doesn't pass their seat on.
pub fn Panel.set_standing(edit self, member_id: Str, standing: Standing) {
  claim every group: Group { @seats_held(group) <= (old self).seats_held(group) }

  if @offers.find_where(offer => offer.member_id == member_id) is some(i)
      and @offers[i].holds_seat() {
    @offers[i].standing = standing
  }
}

// Seats someone whose invitation has lapsed. The caller checks that their group has room.
pub fn Panel.seat_late(edit self, member_id: Str) {
  if @offers.find_where(offer => offer.member_id == member_id) is some(i)
      and @offers[i].standing is :lapsed {
    @offers[i].standing = :seated
  }
}

// Ends the invitations whose time is up. It doesn't pass their seats on.
pub fn Panel.lapse_overdue(edit self, now: Moment) {
  claim @offers.size == old @offers.size
  claim every i, was in old @offers {
    is_overdue = was.standing is :invited and was.reply_by <= now
    @offers[i] == if is_overdue { Offer { ..was, standing: :lapsed } } else { was }
  }

  claim every group: Group { @seats_held(group) <= (old self).seats_held(group) }

  for i in 0..@offers.size {
    invariant every group: Group { @seats_held(group) <= (old self).seats_held(group) }

    if @offers[i].standing is :invited and @offers[i].reply_by <= now {
      @offers[i].standing = :lapsed
    }
  }
}
