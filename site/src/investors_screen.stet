// Every investor, in a table to search, filter and sort.
import fields
import extra/data_table { DataTable }
import ../../share/amount { euros }
import ../../share/terms { Limit, limit_text }
import ../../src/pipeline { Listed }
import ./layout { Shell }

data Row { id: Text, name: Text, promised: Int, limit: Limit?, manager: Text }

Row is fields.Fields

fn row_for(listed: Listed) -> Row {
  Row {
    id: listed.id,
    name: listed.terms.name,
    promised: listed.terms.amount.euros,
    limit: listed.terms.limit,
    manager: listed.manager,
  }
}

view InvestorsScreen() at "/investors" in Shell {
  live list = await Server.pipeline.list()
  live rows = @list.investors.map(row_for)
  live columns = [
    data_table.column("name", "Investor", cell_class: "wrap"),
    data_table.column("promised", "Promised"),
    data_table.column("limit", "Limit"),
    data_table.column("manager", "Manager", filter: true),
  ]
  live table = data_table.table(@rows, row => row.id, @columns, default_sort: "-promised")

  <title>"Investors"</title>
  <header><h1>"Investors"</h1></header>
  <DataTable table={@table} label="Investors" empty="No promises have been recorded yet.">
    view cell(row, field) {
      match field {
        "promised" => "{euros(row.promised)}"
        "limit" => "{limit_text(row.limit)}"
        else => "{@table.cell_text(row, field)}"
      }
    }
  </DataTable>
}
