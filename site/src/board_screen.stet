// A manual's questions, to search and sort.
import extra/data_table { column }
import ../../src/board
import ../../src/manuals
import ./layout { Shell }
import ./manual_header { ManualHeader }

view BoardScreen(manual_id: Text) at "/manuals/{manual_id}/questions" in Shell {
  live manual = await Server.manuals.overview(manual_id)
  live rows = await Server.board.list(manual_id)
  live columns = [
    column("phrase", "Phrase"),
    column("question", "Question"),
    column("answer", "Answer"),
    column("sentences", "Sentences", width: 120, numeric: true),
    column("applied", "Confirmed", width: 120, numeric: true),
  ]
  live table = data_table.table(@rows, row => row.id, @columns)

  <ManualHeader manual={@manual} section={:questions}/>
  <data_table.DataTable
    table={@table}
    class="board-table"
    label="Questions"
    empty="Nobody has asked anything yet."
  >
    view cell(row, field) {
      match field {
        "phrase" => <span>
          <a class="row-link source" href="/manuals/{manual_id}/questions/{row.id}">
            "“{row.phrase}”"
          </a>
          " "
          if row.left_for_me > 0 {
            <span class="badge primary">"{row.left_for_me} to apply"</span>
          }
        </span>
        "answer" if row.answer.is_empty() => <span class="badge warning">"No answer yet"</span>
        "sentences" => <span class="sentence-count">"{row.sentences}"</span>
        "applied" if row.due == 0 => "–"
        "applied" => <span class="applied-count">"{row.applied} of {row.due}"</span>
        else => <span class="wraps">"{@table.cell_text(row, field)}"</span>
      }
    }
  </data_table.DataTable>
}
