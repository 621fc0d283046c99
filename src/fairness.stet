// What may happen to a panel's seats in one change. rules.stet tests every save with these, and
// they're written apart from `Panel.fill` so that one slip can't get into both.
import ../share/groups { Group, Seats }
import ../share/terms { Terms }
import ./panel { Offer, Panel, Ticket }

// Earlier offers stay with their people, and each new one is to somebody new.
pub fn asks_nobody_twice(was: Panel, now: Panel) -> Bool {
  if now.offers.size < was.offers.size { return false }
  for k, offer in now.offers {
    is_fine = if k < was.offers.size {
      offer.member_id == was.offers[k].member_id and offer.group == was.offers[k].group
    } else {
      now.offers[..k].all(earlier => earlier.member_id != offer.member_id)
    }

    if not is_fine { return false }
  }

  true
}

pub fn keeps_to_seats(was: Panel, now: Panel, seats: Seats) -> Bool {
  Group.all.all(
    group => now.seats_held(group) <= max(was.seats_held(group), seats.for_group(group))
  )
}

pub fn skips_nobody(was: Panel, now: Panel, line: [Ticket]) -> Bool {
  for k in was.offers.size..now.offers.size {
    if not is_reached(now, line, now.offers[k]) { return false }
  }

  true
}

// Walks down the line, and has to meet this offer's person before anyone of their group who is
// still waiting.
fn is_reached(panel: Panel, line: [Ticket], offer: Offer) -> Bool {
  for ticket in line {
    if ticket.group != offer.group { continue }
    if ticket.member_id == offer.member_id { return true }
    if not panel.has_asked(ticket.member_id) { return false }
  }

  false
}

pub fn wastes_no_seat(panel: Panel, line: [Ticket], seats: Seats) -> Bool {
  line.all(
    ticket => panel.has_asked(ticket.member_id)
      or panel.seats_held(ticket.group) >= seats.for_group(ticket.group)
  )
}

// Each person gives their own answer, and only the clock ends an invitation for them.
pub fn has_own_answers(was: Panel, now: Panel, user_id: Str, at: Moment) -> Bool {
  for k, offer in now.offers {
    is_fine = match (was.offers.get(k)?.standing, offer.standing) {
      (none, standing) => standing is :invited
      (some(:invited), :lapsed) => at >= was.offers[k].reply_by
      (some(:invited | :lapsed), :seated) | (some(:invited | :seated), :declined) =>
        offer.member_id == user_id
      else => offer == was.offers[k]
    }

    if not is_fine { return false }
  }

  true
}

// A new invitation runs for the whole time to answer, or until voting ends if that's sooner. Its
// deadline then stays as it is.
pub fn gives_full_time(was: Panel, now: Panel, terms: Terms, at: Moment) -> Bool {
  full_time = min(at + 1h * terms.reply_hours, terms.decide_by)
  for k, offer in now.offers {
    is_fine = if k < was.offers.size {
      offer.reply_by == was.offers[k].reply_by
    } else {
      offer.reply_by == full_time and at < offer.reply_by
    }

    if not is_fine { return false }
  }

  true
}

// Nobody declines after their deadline, or takes or leaves a seat once voting has ended.
pub fn has_timely_answers(was: Panel, now: Panel, terms: Terms, at: Moment) -> Bool {
  for k, offer in now.offers {
    earlier = was.offers.get(k) else continue
    if offer.standing == earlier.standing or offer.standing is :lapsed { continue }
    is_overdue = earlier.standing is :invited and at >= earlier.reply_by
    if at >= terms.decide_by or (is_overdue and offer.standing is not :seated) { return false }
  }

  true
}

// Whoever accepts after their deadline comes behind everyone else of their group in the line.
pub fn keeps_latecomers_last(was: Panel, now: Panel, line: [Ticket], at: Moment) -> Bool {
  for k, offer in now.offers {
    earlier = was.offers.get(k) else continue
    is_late =
      earlier.standing is :lapsed or (earlier.standing is :invited and at >= earlier.reply_by)
    if is_late
        and offer.standing is :seated
        and line.any(
          ticket => ticket.group == offer.group and not now.has_asked(ticket.member_id)
        ) {
      return false
    }
  }

  true
}
