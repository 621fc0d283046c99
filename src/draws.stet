// The public record of a question's draw. It goes by ticket number, and names nobody.
import server/backend { User }
import ../share/groups { Group }
import ./access
import ./panel { Standing }
import ./state { State }

// `standing` is none for a ticket whose turn hasn't come.
pub data Place { ticket: Int, group: Group, standing: Standing? }
pub data Drawn { at: Moment, seed: Text, places: List<Place> }
pub data Record { seal: Text, drawn: Drawn? }

export query record(_user: User?, db: State, id: Text) -> Record by anyone {
  saved = access.question(db, id)
  draw = db.draws.get(id) else return Record { seal: saved.seal, drawn: none }
  places = draw.line.map(ticket => Place {
    ticket: ticket.number,
    group: ticket.group,
    standing: saved.panel.offer_to(ticket.member_id)?.standing,
  })

  Record { seal: saved.seal, drawn: Drawn { at: draw.at, seed: draw.seed, places } }
}
