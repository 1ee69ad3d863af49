import fields
import icons { Icon }
import extra/data_table { DataTable, actions_column, column }
import ../rules/demand { Resource }
import ../rules/inventory { HostId }
import ../state
import ../usage { Usage }
import ./day_chart { DayChart }
import ./host_form { HostForm }

data HostRow { id: HostId, name: Text, machines: Int, memory: Int, processors: Int, wish: Text }
HostRow is fields.Fields

pub view HostsScreen() {
  var is_adding = false
  var edited: HostId? = none

  live rows = state.now.hosts.map((id, host) => HostRow {
    id,
    name: host.name,
    machines: state.now.guests(id).size,
    memory: host.memory,
    processors: host.processors,
    wish: if host.is_off { "Switched off" } else { host.wish.label },
  })

  live columns = [
    column("name", "Host"), column("machines", "Machines"), column("memory", "Memory"),
    column("processors", "Processors"), column("wish", "In the plan"), actions_column("Edit"),
  ]

  live table = data_table.table(@rows, row => row.name, @columns)

  <div class="stack">
    <hgroup>
      <h1>"Hosts"</h1>
      <p>"The servers that you have, and how much of each is in use at its busiest."</p>
    </hgroup>
    <DataTable table={@table} label="Hosts" empty="There are no hosts yet.">
      view buttons() {
        <button class="primary" on.click={@is_adding = true}>
          <Icon name={icons.plus}/>"Add host"
        </button>
      }
      view cell(row, field) {
        if Resource.from_name(field) is some(resource) {
          <Load host={row.id} resource={resource}/>
        } else if field == "actions" {
          <button class="ghost icon small" aria-label="Edit {row.name}" on.click={@edited = row.id}>
            <Icon name={icons.pencil}/>
          </button>
        } else {
          {@table.cell_text(row, field)}
        }
      }
    </DataTable>
  </div>
  if @is_adding or @edited is not none {
    <HostForm id={@edited} on.close={(@is_adding, @edited) = (false, none)}/>
  }
}

view Load(host: HostId, resource: Resource) {
  if not state.now.hosts.has(host) { return }

  used = Usage(state.now, host, resource)

  <span class="with-chart">
    {used.summary()} <DayChart hourly={used.hourly} top={used.capacity}/>
  </span>
}
