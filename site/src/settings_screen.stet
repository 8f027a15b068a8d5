// Every setting, and where it stands.
import extra/data_table { DataTable }
import ../../src/settings
import ./layout { Shell }

view SettingsScreen() at "/settings" in Shell {
  live all = await Server.settings.list()
  live columns = [
    data_table.column("name", "Setting"),
    data_table.column("system", "System", filter: true),
    data_table.column("actual", "Set to"),
    data_table.column("normal", "Normal"),
  ]
  live table = data_table.table(@all, setting => setting.id, @columns)

  <title>"Settings"</title>
  <header><h1>"Settings"</h1></header>
  <DataTable table={@table} label="Settings" empty="No settings are listed yet."/>
}
