// Every setting, and where it stands.
import icons { Icon }
import extra/data_table { DataTable }
import ../../src/account
import ../../src/catalog
import ../../src/standing { Status }
import ./layout { Shell }
import ./parts { StatusDot, Value }
import ./setting_forms { NewSettingDialog }

view SettingsScreen() at "/settings" in Shell {
  live me = await Server.account.me()
  live all = await Server.catalog.list()
  live columns = [
    data_table.column("name", "Setting", cell_class: "wrap"),
    data_table.column("system", "System", filter: true, cell_class: "wrap"),
    data_table.column(
      "status",
      "Status",
      options: Status.all.map(it => status_option(it)),
      cell_class: "card-top",
    ),
    data_table.column("actual", "Set to"),
    data_table.column("proper", "Proper"),
    data_table.column("normal", "Normal"),
    data_table.column("needed_by.title", "Needed by", cell_class: "wrap"),
  ]
  live table = data_table.table(@all, setting => setting.id, @columns, default_sort: "name")
  live systems = Set.of(@all.map(setting => setting.system)).into_list()
  var is_adding = false

  <title>"Settings"</title>
  <header>
    <hgroup><h1>"Settings"</h1><p>"Supervisors keep this list, and each normal value."</p></hgroup>
    if @me.may_supervise {
      <button class="primary" on.click={@is_adding = true}>
        <Icon name={icons.plus}/>"Add a setting"
      </button>
    }
  </header>
  <DataTable table={@table} label="Settings" empty="No settings are listed yet.">
    view cell(setting, field) {
      match field {
        "name" => {
          <a class="row-link" href="/settings/{setting.id}">{setting.name}</a>
          if setting.is_retired { " " <span class="badge">"Retired"</span> }
        }
        "status" => <StatusDot status={setting.status}/>
        "actual" | "proper" | "normal" => <Value of={@table.cell_text(setting, field)}/>
        else => "{@table.cell_text(setting, field)}"
      }
    }
  </DataTable>
  if @is_adding {
    <NewSettingDialog systems={@systems} on.close={@is_adding = false}/>
  }
}

fn status_option(status: Status) -> data_table.FilterOption {
  data_table.FilterOption { value: status.name, label: parts.status_label(status) }
}
