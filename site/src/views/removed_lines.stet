// Every line that the copy will leave out, for a last look.
import fields
import extra/data_table
import ../bench
import ../rules/repair { removal_of }

data RemovedLine { at: Size, number: Int, text: Text }
RemovedLine is fields.Fields

pub view RemovedLines() {
  live removed = bench.repaired.removed.map(at => {
    line = bench.surveyed.lines[at]
    RemovedLine { at, number: line.number, text: line.text }
  })

  live columns = [
    data_table.column("number", "Line", width: 72),
    data_table.column("text", "Left out", cell_class: "wrap"),
    data_table.actions_column("Restore", width: 92),
  ]
  live table = data_table.table(@removed, line => "{line.at}", @columns, is_paged: false)

  <data_table.Table
    table={@table}
    label="Removed lines"
    empty="No lines were removed."
    cards={false}
    style.max-height="max(14rem, 100dvh - 25rem)"
  >
    view cell(line, field) {
      if field == "actions" {
        <button
          class="small ghost"
          aria-label="Restore line {line.number}"
          on.click={restore(line.at)}
        >
          "Restore"
        </button>
      } else {
        {@table.cell_text(line, field)}
      }
    }
  </data_table.Table>
}

fn restore(at: Size) { bench.flip([removal_of(bench.surveyed, bench.answers, at)]) }
