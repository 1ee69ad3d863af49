import text_search
import widgets/combobox { MultiSelect, Option }
import ../changes
import ../rules/demand { Resource, day_text, read_day }
import ../rules/editing { put_machine, refuse, refuse_stale_form, remove_machine, set_backups }
import ../rules/inventory { HostId, Machine, MachineId }
import ../state
import ./demand_field { DemandField }
import ./edit_dialog { EditDialog }

// Edits the machine that has this id, or adds one.
pub view MachineForm(id: MachineId?, on.close) {
  live saved: Machine? = if id is some(known) { state.now.machines.get(known) } else { none }
  var name: Text = @saved?.name else ""
  var memory = @saved.map(machine => day_text(machine.memory)) else "8"
  var processors = @saved.map(machine => day_text(machine.processors)) else "2"
  var backups = id.map(known => state.now.backups_of(known)) else []
  var backup_search = ""
  var is_pinned = @saved?.is_pinned else false
  var problem = ""

  // Until a host is picked, this follows the machine, which another tab may move meanwhile.
  var picked_host: HostId? = none
  live running = state.now.hosts.filter((_, it) => not it.is_off)
  live host = @picked_host else @saved?.host else @running.keys().first() else HostId(0)

  var opened = @saved
  var opened_backups = @backups

  fn check_unchanged() {
    (some(known), some(was), some(now)) = (id, @opened, @saved) else return
    is_same = now == Machine { ..was, host: now.host, moving_to: now.moving_to }
      and Set.of(state.now.backups_of(known)) == Set.of(@opened_backups)
    if not is_same { refuse_stale_form(was.name) }
  }

  fn save() {
    check_unchanged()

    // A name that was typed but not picked would be lost, and the two could then be put together.
    if not @backup_search.is_blank() {
      refuse("Pick the backup from the list, or clear that field.")
    }

    machine = Machine {
      name: @name.trim(),
      memory: read_day(@memory) catch flaw { refuse(flaw.sentence("memory")) },
      processors: read_day(@processors) catch flaw { refuse(flaw.sentence("processors")) },
      host: @host,
      is_pinned: @is_pinned,
    }

    partners = copy @backups
    changes.revise(it => {
      kept_id = put_machine(edit it, id, machine)
      set_backups(edit it, kept_id, partners)
    })

    on.close()
  }

  fn remove() {
    known = id else return
    check_unchanged()
    changes.revise(it => remove_machine(edit it, known))
    on.close()
  }

  <EditDialog
    title={if id is none { "Add a machine" } else { "Edit machine" }}
    problem={@problem}
    can_remove={id is not none}
    on.save={save() catch refusal { @problem = refusal.sentence }}
    on.remove={remove() catch refusal { @problem = refusal.sentence }}
    on.close={on.close()}
  >
    <div class="pairs">
      <label>"Name" <input autofocus autocomplete="off" value={edit @name}/></label>
      <label>
        "Runs on"
        <select value={Int(@host)} on.change={@picked_host = HostId(value)}>
          for choice in @running.keys() key Int(choice) {
            <option value={Int(choice)}>{@running[choice].name}</option>
          }
        </select>
      </label>
      <DemandField resource={Resource.memory} text={edit @memory}/>
      <DemandField resource={Resource.processors} text={edit @processors}/>
    </div>
    <small class="muted">
      "Type a peak and pick a shape, draw on a chart, or paste 24 numbers that start at midnight."
    </small>
    <div class="stack" style.gap="0.35rem">
      <label for="backups">"Backups, which never share its host"</label>
      <BackupsField machine={id} chosen={edit @backups} search={edit @backup_search}/>
    </div>
    <label><input type="checkbox" checked={edit @is_pinned}/>"Pinned, so it can't move"</label>
  </EditDialog>
}

view BackupsField(machine: MachineId?, edit chosen: List<MachineId>, edit search: Text) {
  live matches = state.now.machines.keys()
    .filter(id => id != machine and text_search.contains(state.now.machines[id].name, @search))

  <MultiSelect
    id="backups"
    chosen={options(@chosen)}
    options={options(@matches)}
    on.search={@search = value}
    on.change={@chosen = value.filter_map(option => option.value.to_int().map(it => MachineId(it)))}
  />
}

fn options(ids: [MachineId]) -> List<Option> {
  ids.filter_map(id => state.now.machines.get(id)
    .map(it => Option { value: "{Int(id)}", label: it.name }))
}
