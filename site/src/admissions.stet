// A closing's rows and totals, whether it's held or a draft, and who holds up the next one.
import fields
import extra/data_table
import ../../share/admission { Admission, Kind }
import ../../share/amount { euros }
import ../../share/needs { Holdup }
import ../../share/terms { Limit, limit_text }

data Row {
  id: Text,
  name: Text,
  kind: Kind,
  promised: Int,
  limit: Limit?,
  before: Int,
  added: Int,
  after: Int,
}

Row is fields.Fields

fn row_for(admitted: Admission) -> Row {
  Admission { id, name, promised, limit, before, after } = admitted
  Row { id, name, kind: admitted.kind(), promised, limit, before, added: admitted.added(), after }
}

// `added` is what to call the money that this closing brings.
pub view Admissions(admissions: List<Admission>, label: Str, added: Str) {
  live rows = admissions.map(row_for)
  live columns = [
    data_table.column("name", "Investor", cell_class: "wrap"),
    data_table.column("promised", "Promised"),
    data_table.column("limit", "Limit"),
    data_table.column("before", "Admitted before"),
    data_table.column("added", added),
    data_table.column("after", "Admitted after"),
  ]
  live table = data_table.table(@rows, row => row.id, @columns)
  live newcomers = @rows.count(row => row.kind is :newcomer)
  live top_ups = @rows.count(row => row.kind is :top_up)

  <dl class="stats">
    <div><dt>"Admitted before"</dt><dd>{euros(@rows.sum(row => row.before))}</dd></div>
    <div>
      <dt>{added}</dt>
      <dd>{euros(@rows.sum(row => row.added))}</dd>
      <dd>
        "{@newcomers.with_noun("newcomer", "newcomers")}, {@top_ups.with_noun("top-up", "top-ups")}"
      </dd>
    </div>
    <div><dt>"Admitted after"</dt><dd>{euros(@rows.sum(row => row.after))}</dd></div>
  </dl>
  <data_table.Table table={@table} label={label} empty="Nobody has usable money today.">
    view cell(row, field) {
      match field {
        "name" => {
          <a href="/investors/{row.id}">{row.name}</a>
          " "
          <span
            class="badge kind"
            class.primary={row.kind is :newcomer}
            class.success={row.kind is :top_up}
          >
            {row.kind.label}
          </span>
        }
        "promised" => "{euros(row.promised)}"
        "limit" => <span class.muted={row.limit is none}>{limit_text(row.limit)}</span>
        "before" => "{euros(row.before)}"
        "added" => <b>{euros(row.added)}</b>
        else => "{euros(row.after)}"
      }
    }
  </data_table.Table>
  if @table.page_count > 1 { <data_table.Footer table={@table}/> }
}

pub view Holdups(holdups: List<Holdup>) {
  <ul class="holdups">
    for holdup in holdups {
      <li><a href="/investors/{holdup.id}">{holdup.name}</a> " needs {holdup.needs.label}."</li>
    }
  </ul>
}
