// The case book: every ruling, to search, filter and sort.
import locale
import extra/data_table { Column, DataTable, FilterOption, Query, column }
import ../../share/range { Fit }
import ../../src/book { Overview }
import ../../src/cases { Status, Summary }
import ./layout { Shell }
import ./marks { ExceptionBadge, FitBadge, StatusMark, fit_label, status_label }

view CaseBook(
  edit search: Text = "",
  edit filter: Text = "",
  edit sort: Text = "",
  edit page: Int = 1,
  edit page_size: Int = 25,
) at "/cases" in Shell {
  live query = query_of(@search, @filter, @sort, @page, @page_size)

  // An awaited call can read only the view's parameters, so this can't be given `query`.
  live found = await Server.book.search(query_of(@search, @filter, @sort, @page, @page_size))
  live overview = await Server.book.overview()
  live columns = columns_for(@overview)
  live table = data_table.table(
    @found.rows,
    row => "{row.number}",
    @columns,
    @query,
    default_sort: "-ruled_at",
    server_total: @found.total,
    is_loading: @found.query != @query,
    own_filters: ["exceptions"],
    on.query: (@search, @filter, @sort, @page, @page_size) = value.parts(),
  )

  <title>"Case book"</title>
  <header>
    <hgroup><h1>"Case book"</h1><p>"Every ruling that the team has recorded."</p></hgroup>
  </header>
  <dl class="stats">
    <div><dt>"Consistent with precedent"</dt><dd>{@overview.in_range.with_commas()}</dd></div>
    <div><dt>"Harsher, with a reason"</dt><dd>{@overview.harsher.with_commas()}</dd></div>
    <div><dt>"Milder"</dt><dd>{@overview.milder.with_commas()}</dd></div>
    <div><dt>"Overturned"</dt><dd>{@overview.overturned.with_commas()}</dd></div>
  </dl>
  <DataTable table={@table} label="Cases" empty="No rulings yet. The first will set the precedent.">
    view cell(row, field) { <Cell row={row} field={field}/> }
    view filters() {
      <label>
        <input
          type="checkbox"
          checked={@query.filter_value("exceptions") == "only"}
          on.change={@table.show(
            @query.with_filter_value("exceptions", if checked { "only" } else { "" })
          )}
        />
        "Only exceptions"
      </label>
    }
  </DataTable>
}

fn query_of(search: Str, filter: Str, sort: Str, page: Int, page_size: Int) -> Query {
  Query { search, filter, sort, page, page_size }
}

fn columns_for(overview: Overview) -> List<Column> {
  fits = Fit.all.map(it => FilterOption { value: it.name, label: fit_label(it) })
  statuses = Status.all.map(it => FilterOption { value: it.name, label: status_label(it) })
  [
    column("title", "Case", sortable: false, cell_class: "wrap"),
    column("response", "Response", options: overview.responses, cell_class: "wrap"),
    column("fit", "Precedent", sortable: false, options: fits),
    column("status", "Status", sortable: false, options: statuses),
    column(
      "moderator",
      "Moderator",
      sortable: false,
      options: overview.moderators,
      cell_class: "wrap",
    ),
    column("ruled_at", "Date"),
  ]
}

view Cell(row: Summary, field: Str) {
  match field {
    "title" => <a class="row-link" href="/cases/{row.number}">
      <span class="case-number">"{row.number}"</span> " " <span>{row.title}</span>
    </a>
    "response" => <span class.struck={row.status is :overturned}>{row.response}</span>
    "fit" => <span class="marks">
      <FitBadge fit={row.fit}/>
      if row.is_exception { " " <ExceptionBadge/> }
    </span>
    "status" => <StatusMark status={row.status}/>
    "moderator" => "{row.moderator}"
    else => "{locale.moment_date(row.ruled_at)}"
  }
}
