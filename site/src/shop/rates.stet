// The commission tariff, which is edited as a spreadsheet is.
import fields
import icons { Icon }
import extra/data_table
import extra/data_table/grid
import ../input/grids { EditableGrid }
import ../input/refusals
import ../input/row_edits { edited }
import ../input/sum_cells { AmountText, ShillingsText, sum_in }
import ../rules/customer { Amount, max_shillings }
import ../rules/tariff { Band, Tariff }
import ../state/saved

live bands = saved.book.tariff.bands

// The grid's cursor and ticks follow a row by its id, so a band has to keep its id when a new start
// moves it. Saved bands have none, so each edit notes the id that goes with each start.
var row_ids = Map<Amount, Text>()
var edit_count = 0

data Row { id: Text, from: AmountText, withdrawal: ShillingsText, deposit: ShillingsText }
Row is fields.Fields

live rows = @bands.map(band => {
  // The count stops a band that has appeared since then from getting an id that's in use.
  id: Text = @row_ids.get(band.from) else "{@edit_count}-{band.from}"
  Row { id, from: "{band.from}", withdrawal: "{band.withdrawal}", deposit: "{band.deposit}" }
})

fn Row.band(self) -> Band {
  Band { from: sum_in(@from), withdrawal: sum_in(@withdrawal), deposit: sum_in(@deposit) }
}

// Returns false if the bands are refused.
fn save(changed: [Band]) -> ignorable Bool {
  valid = Tariff.of(changed) else {
    refusals.tell("That change wasn't kept. Two bands can't start at the same amount.")
    return false
  }

  saved.change(it => it.tariff = valid)
  true
}

// Returns false if the edits are refused.
fn apply(edits: [grid.Edit<Row>]) -> Bool {
  changed = @rows.map(row => match edits.first_where(it => it.before.id == row.id) {
    some(change) => edited(row, change)
    none => row
  })

  if not save(changed.map(row => row.band())) { return false }
  @row_ids = Map.of(changed, row => (row.band().from, row.id))
  @edit_count += 1
  true
}

// The new band pays what the last one does, so that nothing changes until it's edited.
fn add_band() {
  added = match @bands.last() {
    some(last) => Band { ..last, from: min(2 * last.from, max_shillings) }
    none => Band { from: 1, withdrawal: 0, deposit: 0 }
  }

  save(@bands + [added])
}

pub view Rates() {
  live columns = [
    data_table.column("from", "From", sortable: false, width: 100, numeric: true),
    data_table.column("withdrawal", "Withdrawal", sortable: false, width: 108, numeric: true),
    data_table.column("deposit", "Deposit", sortable: false, width: 84, numeric: true),
  ]
  live table = data_table.table(@rows, row => row.id, @columns, is_paged: false, selectable: true)
  live cursor =
    grid.cursor(@table, can_edit: (_, _) => true, on.edit: if not apply(value) { wipe_news() })

  // The grid can't know of the refusal, and goes on to say how many cells it has changed.
  action wipe_news() {
    restart if running

    await next_draw()
    if @cursor.news != "" { @cursor.cancel() }
  }

  fn remove_ticked() {
    ticked = @table.selected_rows().map(row => row.band().from)
    save(@bands.filter(band => not ticked.has(band.from)))
    @table.clear_selection()
  }

  <section class="panel" id="rates">
    <header>
      <h2>"Commission on each transaction, in KSh"</h2>
      <div class="row">
        <button
          class="small"
          disabled={@table.selected_rows().is_empty()}
          on.click={remove_ticked()}
        >
          "Remove ticked"
        </button>
        <button class="small" on.click={add_band()}><Icon name={icons.plus}/>"Add a band"</button>
      </div>
    </header>
    <p class="hint">
      "Each band runs up to the next. The example's rates are only illustrative, so enter your network's. Tap or double-click a cell to change it, or paste from a spreadsheet."
    </p>
    <EditableGrid
      table={@table}
      cursor={@cursor}
      label="Commission bands"
      empty="There are no bands, so nothing earns any commission."
      name_of={field => if field == "from" { "band's start" } else { "{field} rate" }}
      style.max-height="42rem"
    >
      view cell(row, field) { "{sum_in(@table.cell_text(row, field)).with_commas()}" }
    </EditableGrid>
  </section>
}
