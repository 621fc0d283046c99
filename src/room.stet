// A panel's own room, where those who have accepted a seat see each other and talk it over.
import calls
import server/backend { Tx, User }
import server/private_rows { Private }
import ../share/groups { Group }
import ./access
import ./account
import ./question { Remark }
import ./state { State }

pub type RemarkText = question.RemarkText

pub data Panelist { name: Text, group: Group }
pub data ShownRemark { author: Text, text: Text, at: Moment }
pub data Room { panelists: List<Panelist>, remarks: List<ShownRemark> }

// The room is sent whole, so this keeps one person from making it too long to load.
const max_remarks_each = 100

// Returns none for anyone who isn't seated on this panel.
export query get(user: User?, db: State, id: Text) -> Room? by anyone {
  remarks = try access.remarks(db, try user, id)
  seated = access.question(db, id).panel.offers.filter(offer => offer.standing is :seated)
  Room {
    panelists: seated.map(offer => Panelist {
      name: account.name_of(db, offer.member_id),
      group: offer.group,
    }),
    remarks: remarks.map(remark => ShownRemark {
      author: account.name_of(db, remark.author_id),
      text: remark.text,
      at: remark.at,
    }),
  }
}

export mutation say(user: User, edit db: State, edit tx: Tx, id: Text, text: RemarkText) {
  _ = access.held_seat(user, access.question(db, id), tx.now)
  remarks = access.remarks(db, user, id)
    else fail calls.forbidden("Accept your seat before you join the discussion.")
  if remarks.count(remark => remark.author_id == user.id) >= max_remarks_each {
    fail calls.invalid(
      "You've written {max_remarks_each} messages, which is the most for one panel."
    )
  }

  db.remarks.insert((id, tx.new_id()), Private(id, Remark { author_id: user.id, text, at: tx.now }))
}
