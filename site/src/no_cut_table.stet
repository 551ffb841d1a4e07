// No-cut times: every company's for the crew, or a contact's own, which they can remove.
import fields
import extra/data_table
import widgets/dialog
import ../../src/no_cuts { NoCutRow }
import ./times

data Line { key id: Text, owner: Text, circuits: Text, time: Text, reason: Text }

Line is fields.Fields

pub view NoCutTable(no_cuts: List<NoCutRow>, is_own: Bool) {
  live lines = no_cuts.map(row => Line {
    id: row.id,
    owner: row.owner,
    circuits: row.circuit else "All circuits",
    time: times.schedule(row.schedule),
    reason: row.reason,
  })

  live columns = [
    data_table.column("owner", "Owner"),
    data_table.column("circuits", "Covers"),
    data_table.column("time", "Time", sortable: false, cell_class: "wrap"),
    data_table.column("reason", "Reason", cell_class: "wrap"),
    data_table.actions_column("Actions", width: 96),
  ].filter(column => if is_own { column.field != "owner" } else { not column.is_actions })
  live table = data_table.table(
    @lines,
    line => line.id,
    @columns,
    default_sort: if is_own { "" } else { "owner" },
  )

  if no_cuts.is_empty() {
    <p class="empty">"No no-cut times are set."</p>
  } else {
    <data_table.Table table={@table} label="No-cut times">
      view cell(line, field) {
        if field == "actions" {
          <RemoveButton line={line}/>
        } else {
          "{@table.cell_text(line, field)}"
        }
      }
    </data_table.Table>
    if @table.page_count > 1 { <data_table.Footer table={@table}/> }
  }
}

view RemoveButton(line: Line) {
  <button
    class="ghost small"
    aria-label="Remove {line.time}"
    on.click={
      if await dialog.confirm(
        "Remove this no-cut time?",
        detail: "{line.circuits}: {line.time}. Your answers to jobs stay as they are.",
        accept: "Remove it",
        is_destructive: true,
      ) {
        await Server.no_cuts.remove(line.id)
      }
    }
  >
    "Remove"
  </button>
}
