// An allocation's lines, and how they came about.
import fields
import locale
import extra/data_table
import ../../share/amount { euros }
import ../../share/terms { Limit, Percent, limit_text, percent }
import ../../src/allocation { Allocation, Line }
import ../../src/explanation { Explained }
import ./bars { Bar, Segment }

data Row {
  id: Text,
  name: Text,
  promised: Int,
  trimmed: Int,
  usable: Int,
  share: Percent?,
  limit: Limit?,
}

Row is fields.Fields

fn row_for(line: Line, total: Int) -> Row {
  Row {
    id: line.promise.id,
    name: line.promise.name,
    promised: line.promise.euros,
    trimmed: line.promise.euros - line.usable,
    usable: line.usable,
    share: if total > 0 { Percent.from_ratio(line.usable * 100, total, :half_up) } else { none },
    limit: line.promise.limit,
  }
}

pub view AllocationTable(allocation: Allocation) {
  live rows = allocation.lines.map(line => row_for(line, allocation.total))
  live largest = @rows.map(row => row.promised).max() else 0
  live columns = [
    data_table.column("name", "Investor", cell_class: "wrap"),
    data_table.column("promised", "Promised"),
    data_table.column("trimmed", "Trimmed"),
    data_table.column("usable", "Usable"),
    data_table.column("share", "Share"),
    data_table.column("limit", "Limit"),
  ]
  live table = data_table.table(@rows, row => row.id, @columns, default_sort: "-promised")

  <data_table.Table table={@table} label="Who counts" class="allocation" empty="Nobody counts yet.">
    view cell(row, field) {
      match field {
        "name" => {
          if row.id.is_empty() { {row.name} } else { <a href="/investors/{row.id}">{row.name}</a> }
          <Bar>
            <Segment kind="usable" amount={row.usable} scale={@largest}/>
            <Segment kind="trimmed" amount={row.trimmed} scale={@largest}/>
          </Bar>
        }
        "promised" => "{euros(row.promised)}"
        "trimmed" => if row.trimmed > 0 {
          <span class="warning">{euros(row.trimmed)}</span>
        } else {
          "–"
        }
        "usable" => <b>{euros(row.usable)}</b>
        "share" => if row.share is some(share) { "{percent(share)}" } else { "–" }
        else => <span class.muted={row.limit is none}>{limit_text(row.limit)}</span>
      }
    }
  </data_table.Table>
  if @table.page_count > 1 { <data_table.Footer table={@table}/> }
}

pub view Rounds(explained: Explained) {
  <ol class="rounds">
    for i, round in explained.rounds key i {
      <li>
        "At {euros(round.from)}, "
        <b>{locale.list(round.over)}</b>
        if round.over.size == 1 { " is over their limit." } else { " are over their limits." }
        " Trimming brings the total to {euros(round.to)}."
      </li>
    }
    <li>"At {euros(explained.allocation.total)}, every limit holds."</li>
  </ol>
}

// Promises that come to nothing look like a fault, unless the reason is given.
pub view WhyZero(allocation: Allocation) {
  live limits = allocation.lines.sum(line => Percent(line.promise.limit else 100))

  if allocation.total == 0 and 0 < @limits < 100 {
    <p class="alert warning">
      "Nothing can close. Everyone who counts has a limit, and their limits add up to only {percent(@limits)}. Someone has to hold the rest of the fund."
    </p>
  }
}
