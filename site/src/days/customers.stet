// The chosen day's customers, in a grid that's edited as a spreadsheet is.
import fields
import extra/data_table { FilterOption }
import extra/data_table/grid
import ../input/grids { EditableGrid }
import ../input/row_edits { edited }
import ../input/sum_cells { AmountText, sum_in }
import ../rules/book { Correction, Entry }
import ../rules/customer { Customer, Errand }
import ../rules/notation { read_time }
import ../state/chosen
import ../state/editing
import ../words { clock, shillings }

type TimeText = Text where read_time(it) is not none, "Enter a time such as 09:30 or 2:30 pm."

data Row { id: Int, time: TimeText, errand: Errand, amount: AmountText }
Row is fields.Fields

fn to_row(entry: Entry) -> Row {
  it = entry.customer
  Row { id: entry.id, time: clock(it.minute), errand: it.errand, amount: "{it.amount}" }
}

fn Row.correction(self) -> Correction {
  minute = read_time(@time) else panic("a row's time can always be read")
  Correction { id: @id, customer: Customer { minute, errand: @errand, amount: sum_in(@amount) } }
}

fn apply(edits: [grid.Edit<Row>]) {
  corrections = chosen.day.entries.filter_map(entry => {
    change = try edits.first_where(it => it.before.id == entry.id)
    edited(to_row(entry), change).correction()
  })

  editing.change_day(day => day.correct(corrections))
}

pub view Customers() {
  live errands = Errand.all.map(errand => FilterOption { value: errand.name, label: errand.label })
  live columns = [
    data_table.column("time", "Time", width: 80),
    data_table.column("errand", "Wants", options: @errands, width: 104),
    data_table.column("amount", "Amount", width: 104, numeric: true),
  ]
  live table = data_table.table(
    chosen.day.entries.map(to_row),
    row => "{row.id}",
    @columns,
    default_sort: "time",
    is_paged: false,
    selectable: true,
  )
  live cursor = grid.cursor(@table, can_edit: (_, _) => true, on.edit: apply(value))

  fn remove_ticked() {
    ticked = @table.selected_rows().map(row => row.id)
    editing.change_day(day => day.entries.retain(entry => not ticked.has(entry.id)))
    @table.clear_selection()
  }

  <div class="bar">
    <p class="hint">"Tap or double-click a cell to change it."</p>
    <button class="small" disabled={@table.selected_rows().is_empty()} on.click={remove_ticked()}>
      "Remove ticked"
    </button>
  </div>
  <EditableGrid
    table={@table}
    cursor={@cursor}
    label="Customers"
    id="customers"
    name_of={field => field}
    style.max-height="24rem"
  >
    view cell(row, field) {
      if field == "amount" {
        "{shillings(sum_in(row.amount))}"
      } else {
        "{@table.cell_text(row, field)}"
      }
    }
  </EditableGrid>
}
