// The commission tariff, which is edited as a spreadsheet is.
import icons { Icon }
import extra/data_table
import extra/data_table/grid
import widgets/toasts
import ../rules/customer { max_shillings }
import ../rules/tariff { Band, Tariff }
import ../state/saved

live bands = saved.book.tariff.bands

fn save(changed: [Band]) {
  match Tariff.of(changed) {
    some(valid) => saved.change(it => it.tariff = valid)
    none => toasts.show("Two bands can't start at the same amount.", kind: :error)
  }
}

fn apply(edits: [grid.Edit<Band>]) {
  save(@bands.map(band => edits.first_where(it => it.before.from == band.from)?.after else band))
}

// The new band pays what the last one does, so that nothing changes until it's edited.
fn add_band() {
  added = match @bands.last() {
    some(last) => Band { ..last, from: min(2 * last.from, max_shillings) }
    none => Band { from: 1, withdrawal: 0, deposit: 0 }
  }

  save(@bands + [added])
}

pub view Rates() {
  live columns = [
    data_table.column("from", "From", sortable: false, width: 100),
    data_table.column("withdrawal", "Withdrawal", sortable: false, width: 108),
    data_table.column("deposit", "Deposit", sortable: false, width: 84),
  ]
  live table =
    data_table.table(@bands, row => "{row.from}", @columns, is_paged: false, selectable: true)
  live cursor = grid.cursor(@table, can_edit: (_, _) => true, on.edit: apply(value))

  fn remove_ticked() {
    ticked = @table.selected_rows().map(row => row.from)
    save(@bands.filter(band => not ticked.has(band.from)))
    @table.clear_selection()
  }

  <section class="panel" id="rates">
    <header>
      <h2>"Commission on each transaction, in KSh"</h2>
      <div class="row">
        <button
          class="small"
          disabled={@table.selected_rows().is_empty()}
          on.click={remove_ticked()}
        >
          "Remove ticked"
        </button>
        <button class="small" on.click={add_band()}><Icon name={icons.plus}/>"Add a band"</button>
      </div>
    </header>
    <p class="hint">
      "Each band runs up to the next. The example's rates are only illustrative, so enter your network's. Double-click a cell to change it, or paste from a spreadsheet."
    </p>
    <grid.Grid
      table={@table}
      cursor={@cursor}
      label="Commission bands"
      empty="There are no bands, so nothing earns any commission."
      style.max-height="42rem"
    >
      view cell(row, field) {
        if field == "from" { "{row.from.with_commas()}" } else { "{@table.cell_text(row, field)}" }
      }
    </grid.Grid>
  </section>
}
