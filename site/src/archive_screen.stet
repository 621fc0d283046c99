// Every question that has ended, to search and sort.
import locale
import extra/data_table { DataTable }
import ../../src/questions
import ./layout { Shell }

view ArchiveScreen() at "/decisions" in Shell {
  live endings = await Server.questions.archive()
  live columns = [
    data_table.column("title", "Question", cell_class: "wrap"),
    data_table.column("building", "Building", filter: true),
    data_table.column("result", "Decision", cell_class: "wrap"),
    data_table.column("votes", "Voted"),
    data_table.column("ended_at", "Date"),
  ]
  live table = data_table.table(@endings, row => row.id, @columns, default_sort: "-ended_at")

  <title>"Decisions"</title>
  <hgroup>
    <h1>"Decisions"</h1>
    <p>"Every question that has ended, including those that were tied or withdrawn."</p>
  </hgroup>
  <DataTable table={@table} label="Decisions" empty="No question has ended yet.">
    view cell(row, field) {
      match field {
        "title" => <a class="row-link" href="/questions/{row.id}">{row.title}</a>
        "votes" => "{row.votes} of {row.seats}"
        "ended_at" => "{locale.moment_date(row.ended_at)}"
        else => "{@table.cell_text(row, field)}"
      }
    }
  </DataTable>
}
