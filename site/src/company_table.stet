// The companies that own circuits, and who answers for each.
import extra/data_table
import ../../src/network { CompanyRow }
import ../../src/survey { CompanyForm }
import ./survey_dialogs { CompanyDialog }

pub view CompanyTable(companies: List<CompanyRow>, may_edit: Bool) {
  var editing_id: Text? = none
  live columns = [
    data_table.column("name", "Company"),
    data_table.column("people", "Contacts", cell_class: "wrap", has_data: false),
    data_table.column("phone", "Phone"),
    data_table.actions_column("Actions", width: 80),
  ]
  live table = data_table.table(companies, row => row.id, @columns, default_sort: "name")

  <data_table.Table table={@table} label="Companies">
    view cell(company, field) {
      match field {
        "people" => if company.contacts.is_empty() {
          <span class="danger">"Nobody yet"</span>
        } else {
          {company.contacts.join(", ")}
        }
        "actions" => if may_edit {
          <button
            class="ghost small"
            aria-label="Edit {company.name}"
            on.click={@editing_id = company.id}
          >
            "Edit"
          </button>
        }
        else => "{@table.cell_text(company, field)}"
      }
    }
  </data_table.Table>
  if @table.page_count > 1 { <data_table.Footer table={@table}/> }
  if companies.first_where(it => it.id == @editing_id) is some(company) {
    <CompanyDialog
      id={company.id}
      saved={CompanyForm { name: company.name, phone: company.phone }}
      on.close={@editing_id = none}
    />
  }
}
