// Every circuit, with its owner, its second path and its route.
import extra/data_table { DataTable }
import widgets/dialog
import ../../src/network { CircuitRow }
import ../../src/survey

pub view CircuitTable(circuits: List<CircuitRow>, may_edit: Bool) {
  live columns = [
    data_table.column("name", "Circuit"),
    data_table.column("owner", "Owner", filter: true),
    data_table.column("protection", "Protection"),
    data_table.column("route", "Route", cell_class: "wrap"),
    data_table.actions_column("Actions", width: 96),
  ].filter(column => may_edit or not column.is_actions)
  live table = data_table.table(circuits, row => row.id, @columns, default_sort: "owner")

  <DataTable table={@table} label="Circuits">
    view cell(circuit, field) {
      if field == "actions" {
        <RemoveButton circuit={circuit}/>
      } else {
        "{@table.cell_text(circuit, field)}"
      }
    }
  </DataTable>
}

view RemoveButton(circuit: CircuitRow) {
  <button
    class="ghost small"
    aria-label="Remove {circuit.name}"
    on.click={
      detail = "Its strands become spare, so {circuit.owner} won't be asked before they're cut. Any no-cut times for this circuit alone go with it."
      if await dialog.confirm(
        "Remove {circuit.name}?",
        detail: detail,
        accept: "Remove it",
        is_destructive: true,
      ) {
        await Server.survey.remove_circuit(circuit.id)
      }
    }
  >
    "Remove"
  </button>
}
