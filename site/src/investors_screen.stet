// Every investor, in a table to search, filter and sort.
import fields
import icons { Icon }
import time
import extra/data_table { DataTable, FilterOption, Query }
import ../../share/amount { euros }
import ../../share/stage { Stage }
import ../../share/terms { Limit, limit_text }
import ../../src/pipeline { Listed }
import ./badges { DueDate, StageBadge, VerdictBadge, verdict_label }
import ./layout { Shell }
import ./terms_form { NewInvestorDialog }

// What the table sorts, searches and filters by.
data Row {
  id: Text,
  name: Text,
  manager: Text,
  promised: Int,
  limit: Limit?,
  usable: Int?,
  admitted: Int,
  stage: Stage,
  verdict: Text?,
  due: time.Date?,
}

Row is fields.Fields

fn row_for(listed: Listed) -> Row {
  Row {
    id: listed.id,
    name: listed.terms.name,
    manager: listed.manager,
    promised: listed.terms.amount.euros,
    limit: listed.terms.limit,
    usable: listed.usable,
    admitted: listed.admitted,
    stage: listed.stage,
    verdict: if listed.stage is :withdrawn { none } else { Text(verdict_label(listed.verdict)) },
    due: listed.follow_up.due,
  }
}

fn columns() -> List<data_table.Column> {
  stages = Stage.all.map(stage => FilterOption { value: stage.name, label: stage.label })
  [
    data_table.column("name", "Investor", cell_class: "wrap", also_shows: ["manager"]),
    data_table.column("promised", "Promised"),
    data_table.column("limit", "Limit"),
    data_table.column("usable", "Usable"),
    data_table.column("admitted", "Admitted"),
    data_table.column("stage", "Stage", options: stages),
    data_table.column("verdict", "Terms", filter: true),
    data_table.column("manager", "Manager", filter: true, hidden: true),
    data_table.column("due", "Next step", cell_class: "wrap"),
  ]
}

view InvestorsScreen(
  edit search: Text = "",
  edit filter: Text = "",
  edit sort: Text = "",
  edit page: Int = 1,
  edit page_size: Int = 50,
) at "/investors" in Shell {
  live list = await Server.pipeline.list()
  live by_id = Map.of(@list.investors, listed => (copy listed.id, copy listed))
  live rows = @list.investors.map(row_for)
  live query = Query {
    search: @search,
    filter: @filter,
    sort: @sort,
    page: @page,
    page_size: @page_size,
  }

  live table = data_table.table(
    @rows,
    row => row.id,
    columns(),
    @query,
    default_sort: "-promised",
    on.query: (@search, @filter, @sort, @page, @page_size) = value.parts(),
  )
  var is_adding = false

  <title>"Investors"</title>
  <header>
    <h1>"Investors"</h1>
    <a class="button ghost" href="/investors.csv" download="">
      <Icon name={icons.download}/>"Download"
    </a>
    if @list.may_add {
      <button class="primary" on.click={@is_adding = true}>
        <Icon name={icons.plus}/>"Record a promise"
      </button>
    }
  </header>
  if @is_adding { <NewInvestorDialog on.close={@is_adding = false}/> }
  <StageTotals rows={@rows}/>
  <DataTable
    table={@table}
    label="Investors"
    class="pipeline"
    empty="No promises have been recorded yet."
  >
    view cell(row, field) {
      if @by_id.get(row.id) is some(listed) { <Cell listed={listed} field={field}/> }
    }
  </DataTable>
}

view StageTotals(rows: List<Row>) {
  <dl class="stats stages">
    for stage in Stage.all if stage is not :withdrawn {
      here = rows.filter(row => row.stage == stage)
      <div>
        <dt>{stage.label}</dt>
        <dd>{euros(here.sum(row => row.promised))}</dd>
        <dd>"promised by {here.size.with_noun("investor", "investors")}"</dd>
      </div>
    }
  </dl>
}

view Cell(listed: Listed, field: Str) {
  match field {
    "name" => {
      <a class="row-link" href="/investors/{listed.id}">{listed.terms.name}</a>
      <small class="under">{listed.manager}</small>
    }
    "promised" => "{euros(listed.terms.amount.euros)}"
    "limit" => <span class.muted={listed.terms.limit is none}>
      {limit_text(listed.terms.limit)}
    </span>
    "usable" => if listed.usable is some(usable) { <b>{euros(usable)}</b> } else { "–" }
    "admitted" => if listed.admitted > 0 { "{euros(listed.admitted)}" } else { "–" }
    "stage" => <StageBadge stage={listed.stage}/>
    "verdict" => if listed.stage is :withdrawn {
      "–"
    } else {
      <VerdictBadge verdict={listed.verdict}/>
    }
    "manager" => "{listed.manager}"
    else => {
      {listed.follow_up.next_step}
      <DueDate follow_up={listed.follow_up} is_overdue={listed.is_overdue}/>
    }
  }
}
