// The customers of one day who weren't served.
import fields
import extra/data_table
import ../rules/counter { Step }
import ../rules/tally { tally }
import ../words { clock, shillings, shortage }

data Row { position: Int, time: Text, errand: Text, amount: Int, reason: Text, missed: Int }
Row is fields.Fields

fn rows(steps: [Step]) -> List<Row> {
  var found = List<Row>()
  for position, step in steps {
    reason = match step.outcome {
      :served => continue
      :turned_away => "Only {shortage(step)}"
      :lost => "Closed for the trip"
    }

    customer = step.visit.customer
    (time, errand, amount) = (clock(customer.minute), customer.errand.label, customer.amount)
    found.push(Row { position, time, errand, amount, reason, missed: step.visit.commission })
  }

  found
}

pub view Unserved(day_name: Str, steps: [Step]) {
  var query = data_table.Query { page_size: 10 }

  live summary = tally(steps)
  live columns = [
    data_table.column("time", "Time"),
    data_table.column("errand", "Wanted", cell_class: "card-top"),
    data_table.column("amount", "Amount", cell_class: "card-top"),
    data_table.column("reason", "Why not", sortable: false),
    data_table.column("missed", "Commission missed", cell_class: "wide-only"),
  ]
  live table = data_table.table(
    rows(steps),
    row => "{row.position}",
    @columns,
    @query,
    on.query: @query = value,
  )

  <section class="panel" id="unserved">
    <header>
      <h2>"Who wasn't served: {day_name}"</h2>
      <p class="hint">
        "{@summary.unserved().with_commas()} of {@summary.customers().with_noun("customer", "customers")}, worth {shillings(@summary.missed)} in commission"
      </p>
    </header>
    if @summary.unserved() == 0 {
      <p>"Everyone was served in full."</p>
    } else {
      <data_table.Table table={@table} label="Customers who weren't served">
        view cell(row, field) {
          match field {
            "amount" => "{shillings(row.amount)}"
            "missed" => "{shillings(row.missed)}"
            else => "{@table.cell_text(row, field)}"
          }
        }
      </data_table.Table>
      if @summary.unserved() > 10 { <data_table.Footer table={@table}/> }
    }
  </section>
}
