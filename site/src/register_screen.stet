// Every visit on the record, to search and to sort.
import locale
import extra/data_table { Column, DataTable, FilterOption, Query }
import ../../src/register
import ../../src/summaries { Stage }
import ./layout { Shell }
import ./visit_parts { StageBadge, stage_name }

fn columns() -> List<Column> {
  stages = Stage.all.map(stage => FilterOption { value: stage.name, label: stage_name(stage) })
  [
    data_table.column("family", "Family"),
    data_table.column("stage", "Status", options: stages),
    data_table.column("original_date", "Canceled"),
    data_table.column("deadline", "Deadline"),
    data_table.column("replacement", "Replacement", sortable: false),
    data_table.column("reason", "Reason", sortable: false, cell_class: "wrap"),
  ]
}

fn query_of(search: Text, filter: Text, sort: Text, page: Int, page_size: Int) -> Query {
  Query { search, filter, sort, page, page_size }
}

view RegisterScreen(
  edit search: Text = "",
  edit filter: Text = "",
  edit sort: Text = "",
  edit page: Int = 1,
  edit page_size: Int = 25,
) at "/visits" in Shell {
  // An awaited call can only use the screen's parameters, and so can't be passed `@query`.
  live found = await Server.register.search(query_of(@search, @filter, @sort, @page, @page_size))
  live query = query_of(@search, @filter, @sort, @page, @page_size)
  live table = data_table.table(
    @found.rows,
    line => line.id,
    columns(),
    @query,
    default_sort: "-original_date",
    server_total: @found.total,
    is_loading: @found.query != @query,
    on.query: (@search, @filter, @sort, @page, @page_size) = value.parts(),
  )

  <title>"All visits"</title>
  <hgroup>
    <h1>"All visits"</h1>
    <p>"Every visit that the prison has canceled, and what became of it."</p>
  </hgroup>
  <DataTable table={@table} label="Canceled visits" empty="No visits have been recorded.">
    view cell(line, field) {
      match field {
        "family" => <span class="lines">
          <a class="row-link" href="/visits/{line.id}">{line.family}</a>
          <small>{line.prisoner}</small>
        </span>
        "stage" => <span class="badges">
          <StageBadge stage={line.stage}/>
          if line.is_late { <span class="badge danger">"Late"</span> }
        </span>
        "original_date" => "{locale.date(line.original_date)}"
        "deadline" => "{locale.date(line.deadline)}"
        "replacement" => "{line.replacement.map(date => locale.date(date)) else "–"}"
        else => "{@table.cell_text(line, field)}"
      }
    }
  </DataTable>
}
