// Every incident, open or ended.
import extra/data_table { DataTable }
import ../../src/account
import ../../src/incidents { Summary }
import ./incident_forms { OpenIncidentButton }
import ./layout { Shell }
import ./parts { When }

view IncidentsScreen() at "/incidents" in Shell {
  live me = await Server.account.me()
  live all = await Server.incidents.list()
  live columns = [
    data_table.column("title", "Incident", cell_class: "wrap"),
    data_table.column("id", "No."),
    data_table.column("status", "Status", cell_class: "card-top", has_data: false),
    data_table.column("change_count", "Changes", cell_class: "change-count"),
    data_table.column("opened.at", "Opened"),
    data_table.column("ended.at", "Ended"),
  ]
  live table = data_table.table(@all, incident => "{incident.id}", @columns)

  <title>"Incidents"</title>
  <header>
    <hgroup><h1>"Incidents"</h1><p>"Every temporary change is logged against one."</p></hgroup>
    if @me.may_work { <OpenIncidentButton class="primary"/> }
  </header>
  <DataTable table={@table} label="Incidents" empty="There haven't been any incidents.">
    view cell(incident, field) {
      match field {
        "title" => <a class="row-link" href="/incidents/{incident.id}">{incident.title}</a>
        "status" => <IncidentBadge incident={incident}/>
        "opened.at" => <When at={incident.opened.at}/>
        "ended.at" => if incident.ended is some(ended) { <When at={ended.at}/> }
        else => "{@table.cell_text(incident, field)}"
      }
    }
  </DataTable>
}

pub view IncidentBadge(incident: Summary) {
  if incident.ended is none {
    <span class="badge primary">"Open"</span>
  } else {
    <span class="badge">"Ended"</span>
  }
  if incident.leftover_count > 0 {
    " " <span class="badge warning">"{incident.leftover_count} left over"</span>
  }
}
