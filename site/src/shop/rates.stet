// The commission tariff, which is edited as a spreadsheet is.
import fields
import icons { Icon }
import extra/data_table
import extra/data_table/grid
import widgets/toasts
import ../rules/customer { Amount, Shillings, max_shillings }
import ../rules/tariff { Band, Tariff }
import ../state/saved

data Row { from: Amount, up_to: Text, withdrawal: Shillings, deposit: Shillings }
Row is fields.Fields

live bands = saved.book.tariff.bands

fn rows(all: [Band]) -> List<Row> {
  List.filled_by(all.size, at => {
    up_to = all.get(at + 1).map(next => (next.from - 1).with_commas()) else "and above"
    Row { from: all[at].from, up_to, withdrawal: all[at].withdrawal, deposit: all[at].deposit }
  })
}

fn save(changed: [Band]) {
  match Tariff.of(changed) {
    some(valid) => saved.change(it => it.tariff = valid)
    none => toasts.show("Two bands can't start at the same amount.", kind: :error)
  }
}

fn apply(edits: [grid.Edit<Row>]) {
  save(@bands.map(band => {
    row = edits.first_where(it => it.before.from == band.from)?.after else return band
    Band { from: row.from, withdrawal: row.withdrawal, deposit: row.deposit }
  }))
}

// The new band pays what the last one does, so that nothing changes until it's edited.
fn add_band() {
  added = match @bands.last() {
    some(last) => Band { ..last, from: min(2 * last.from, max_shillings) }
    none => Band { from: 1, withdrawal: 0, deposit: 0 }
  }

  save(@bands + [added])
}

pub view Rates() {
  live columns = [
    data_table.column("from", "From", sortable: false),
    data_table.column("up_to", "Up to", sortable: false, numeric: true, cell_class: "muted"),
    data_table.column("withdrawal", "Withdrawal", sortable: false),
    data_table.column("deposit", "Deposit", sortable: false),
  ]
  live table =
    data_table.table(rows(@bands), row => "{row.from}", @columns, is_paged: false, selectable: true)
  live cursor = grid.cursor(@table, can_edit: (_, field) => field != "up_to", on.edit: apply(value))

  fn remove_ticked() {
    ticked = @table.selected_rows().map(row => row.from)
    save(@bands.filter(band => not ticked.has(band.from)))
    @table.clear_selection()
  }

  <section class="panel" id="rates">
    <header>
      <h2>"Commission on each transaction, in KSh"</h2>
      <div class="row">
        <button
          class="small"
          disabled={@table.selected_rows().is_empty()}
          on.click={remove_ticked()}
        >
          "Remove ticked"
        </button>
        <button class="small" on.click={add_band()}><Icon name={icons.plus}/>"Add a band"</button>
      </div>
    </header>
    <p class="hint">
      "The example's rates are only illustrative, so enter your network's. Double-click a cell to change it, or paste from a spreadsheet."
    </p>
    <grid.Grid
      table={@table}
      cursor={@cursor}
      label="Commission bands"
      empty="There are no bands, so nothing earns any commission."
      style.max-height="42rem"
    >
      view cell(row, field) {
        if field == "from" { "{row.from.with_commas()}" } else { "{@table.cell_text(row, field)}" }
      }
    </grid.Grid>
  </section>
}
