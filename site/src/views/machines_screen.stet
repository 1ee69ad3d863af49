import fields
import icons { Icon }
import extra/data_table { DataTable, actions_column, column }
import ../changes
import ../rules/demand { Resource, hours_in_day, peak }
import ../rules/inventory { MachineId }
import ../state
import ./day_chart { DayChart }
import ./machine_form { MachineForm }

data MachineRow {
  id: MachineId,
  name: Text,
  host: Text,
  goal: Text,
  memory: Int,
  processors: Int,
  backups: Text,
  is_pinned: Bool,
}

MachineRow is fields.Fields

pub view MachinesScreen() {
  var is_adding = false
  var edited: MachineId? = none

  live end = state.current.plan.final_inventory()
  live rows = state.now.machines.map((id, machine) => MachineRow {
    id,
    name: machine.name,
    host: state.now.hosts[machine.host].name,
    goal: if @end.machines[id].host == machine.host {
      ""
    } else {
      @end.hosts[@end.machines[id].host].name
    },
    memory: peak(machine.memory),
    processors: peak(machine.processors),
    backups: state.now.backup_names(id).join(", "),
    is_pinned: machine.is_pinned,
  })

  live columns = [
    column("name", "Machine"),
    column("host", "Host", filter: true),
    column("goal", "Goes to"),
    column("memory", "Peak memory"),
    column("processors", "Peak processors"),
    column("backups", "Backups"),
    column("is_pinned", "Pinned", searchable: false),
    actions_column("Edit"),
  ]

  live table = data_table.table(@rows, row => row.name, @columns)
  live has_host = state.now.has_running_host()

  <div class="stack">
    <hgroup>
      <h1>"Machines"</h1>
      <p>
        "Machines that are busy at different hours can share a host that's too small for both peaks."
      </p>
    </hgroup>
    <DataTable
      table={@table}
      label="Machines"
      empty={
        if @has_host {
          "There are no machines yet."
        } else {
          "Add a host first, for machines to run on."
        }
      }
    >
      view buttons() {
        <button class="primary" disabled={not @has_host} on.click={@is_adding = true}>
          <Icon name={icons.plus}/>"Add machine"
        </button>
      }
      view cell(row, field) {
        if Resource.from_name(field) is some(resource) {
          <Demand id={row.id} resource={resource}/>
        } else if field == "is_pinned" {
          <input
            type="checkbox"
            role="switch"
            aria-label="Pin {row.name}"
            checked={row.is_pinned}
            on.change={changes.toggle_pin(row.id)}
          />
        } else if field == "actions" {
          <button class="ghost icon small" aria-label="Edit {row.name}" on.click={@edited = row.id}>
            <Icon name={icons.pencil}/>
          </button>
        } else {
          {@table.cell_text(row, field)}
        }
      }
    </DataTable>
  </div>
  if @is_adding or @edited is not none {
    <MachineForm id={@edited} on.close={(@is_adding, @edited) = (false, none)}/>
  }
}

view Demand(id: MachineId, resource: Resource) {
  machine = state.now.machines.get(id) else return
  hourly = List.filled_by(hours_in_day, hour => Int(machine.demand(resource, hour)))
  highest = hourly.max() else return

  <span class="with-chart">
    {resource.quantity(highest)} <DayChart hourly={hourly} top={highest}/>
  </span>
}
