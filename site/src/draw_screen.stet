// The public record of a draw, which the visitor's own browser checks.
import fields
import icons { Icon }
import extra/data_table { DataTable }
import ../../share/lottery
import ../../src/draws { Drawn, Place }
import ../../src/panel { Standing }
import ../../src/parts
import ../../src/questions
import ./layout { Shell }
import ./words { when }

view DrawScreen(id: Text) at "/questions/{id}/draw" in Shell {
  live report = await Server.questions.get(id)
  live record = await Server.draws.record(id)
  live own = await Server.parts.in_question(id)

  <title>"The draw: {@report.terms.title}"</title>
  <hgroup>
    <h1>"The draw"</h1>
    <p><a href="/questions/{id}">{@report.terms.title}</a></p>
  </hgroup>
  if @record.drawn is some(drawn) {
    <Check seal={@record.seal} drawn={drawn}/>
    <OrderTable places={drawn.places} own_ticket={@own.ticket}/>
  } else if @report.stage is :volunteering {
    <p class="alert">
      "The draw takes place on {when(@report.terms.draw_at)}. Until then, its seed is sealed."
    </p>
  } else {
    <p class="alert">"This question was withdrawn, so there was no draw."</p>
  }
  <section>
    <h2>"Why nobody can pick the panel"</h2>
    <ol class="method">
      <li>
        "When the question was posted, the server chose a secret random seed, and showed only its SHA-256 hash. That's the seal."
      </li>
      <li>
        "At the draw, the seed is shown. Each ticket's lot is the SHA-256 hash of "
        <code>"seed:ticket"</code>
        ", and the lowest lot goes first."
      </li>
      <li>
        "Each group's seats are offered down that one order. Note the seal before the draw, and you can see afterward that it hasn't changed."
      </li>
    </ol>
    <dl>
      <dt>"Seal"</dt>
      <dd><code>{@record.seal}</code></dd>
      if @record.drawn is some(drawn) {
        <dt>"Seed"</dt>
        <dd><code>{drawn.seed}</code></dd>
      }
    </dl>
  </section>
}

view Check(seal: Text, drawn: Drawn) {
  live is_true = lottery.is_true_order(seal, drawn.seed, drawn.places.map(place => place.ticket))

  if @is_true {
    <p class="alert success">
      <Icon name={icons.shield_check}/>
      "Drawn on {when(drawn.at)}. Your browser has checked that this order follows from the sealed seed."
    </p>
  } else {
    <p class="alert danger">"This order doesn't follow from the sealed seed. Please report it."</p>
  }
}

data Row { place: Int, ticket: Int, group: Text, seat: Text }
Row is fields.Fields

fn row_of(i: Int, place: Place) -> Row {
  Row {
    place: i + 1,
    ticket: place.ticket,
    group: place.group.label,
    seat: standing_label(place.standing),
  }
}

table standing_label(standing: Standing?) -> Str {
  some(:seated)   => "Seated"
  some(:invited)  => "Invited"
  some(:declined) => "Declined"
  some(:lapsed)   => "Didn't answer"
  none            => "Not asked"
}

view OrderTable(places: List<Place>, own_ticket: Int?) {
  live columns = [
    data_table.column("place", "Place", width: 72),
    data_table.column("ticket", "Ticket", width: 120),
    data_table.column("group", "Group", filter: true),
    data_table.column("seat", "Seat", filter: true),
  ]
  live rows = List.filled_by(places.size, i => row_of(i, places[i]))
  live table = data_table.table(@rows, row => "{row.ticket}", @columns, default_sort: "place")

  <DataTable table={@table} label="The drawn order" empty="Nobody volunteered." cards={false}>
    view cell(row, field) {
      match field {
        "ticket" if row.ticket == own_ticket => <span class="badge primary">
          "Yours: {row.ticket}"
        </span>
        "seat" => <span
          class="status"
          class.success={row.seat == "Seated"}
          class.warning={row.seat == "Invited"}
        >
          {row.seat}
        </span>
        else => "{@table.cell_text(row, field)}"
      }
    }
  </DataTable>
}
