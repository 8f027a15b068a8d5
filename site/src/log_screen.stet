// The log, which the server searches and sends a page at a time.
import icons { Icon }
import extra/data_table { DataTable, Query }
import ../../share/entry_kinds { Kind }
import ../../src/history { Line }
import ./layout { Shell }
import ./log_lines { KindBadge, Values }
import ./parts { IncidentLink, When }

view LogScreen(
  edit search: Text = "",
  edit filter: Text = "",
  edit page: Int = 1,
  edit page_size: Int = 25,
) at "/log" in Shell {
  live found = await Server.history.search(Query {
    search: @search,
    filter: @filter,
    page: @page,
    page_size: @page_size,
  })

  live query = Query { search: @search, filter: @filter, page: @page, page_size: @page_size }
  live kinds = Kind.all.map(kind => data_table.FilterOption { value: kind.name, label: kind.label })
  live columns = [
    data_table.column("when", "When", sortable: false),
    data_table.column("kind", "What", sortable: false, options: @kinds, cell_class: "card-top"),
    data_table.column("setting", "Setting", sortable: false, cell_class: "wrap"),
    data_table.column("values", "Value", sortable: false),
    data_table.column("incident", "Incident", sortable: false, cell_class: "wrap"),
    data_table.column("who", "Who", sortable: false),
  ]
  live table = data_table.table(
    @found.rows,
    line => "{line.number}",
    @columns,
    @query,
    server_total: @found.total,
    is_loading: @found.query != @query,
    on.query: (@search, @filter, _, @page, @page_size) = value.parts(),
  )

  <title>"Log"</title>
  <header>
    <hgroup><h1>"Log"</h1><p>"Who did what, and when. Nothing here can be edited."</p></hgroup>
    <a class="button" href="/log.csv" download><Icon name={icons.download}/>"Download all"</a>
  </header>
  <DataTable table={@table} label="Log" empty="Nothing has happened yet.">
    view cell(line, field) { <Cell line={line} field={field}/> }
  </DataTable>
}

view Cell(line: Line, field: Str) {
  match field {
    "when" => <When at={line.signed.at}/>
    "kind" => <KindBadge kind={line.kind}/>
    "setting" => if line.setting is some(setting) {
      <a href="/settings/{setting.id}">{setting.name}</a>
      <small class="hint">{setting.system}</small>
    }
    "values" => if line.kind is :retitled | :renamed | :moved | :person_renamed {
      // Values are cut short here, which could hide the very part of a name that was edited.
      <div class="wording"><Values line={line}/></div>
    } else {
      <Values line={line}/>
    }
    "incident" => if line.incident is some(incident) {
      <IncidentLink incident={incident}/>
      if line.receiver is some(receiver) { " to " <IncidentLink incident={receiver}/> }
      if line.kind is not :changed and not line.note.is_blank() {
        <small class="hint note">{line.note}</small>
      }
    }
    else => "{line.signed.by}"
  }
}
