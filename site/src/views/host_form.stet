import ../changes
import ../rules/demand { amount_text, read_capacity }
import ../rules/editing { put_host, refuse, refuse_stale_form, remove_host }
import ../rules/inventory { Host, HostId, Wish }
import ../state
import ./edit_dialog { EditDialog }

// Edits the host that has this id, or adds one.
pub view HostForm(id: HostId?, on.close) {
  live saved: Host? = if id is some(known) { state.now.hosts.get(known) } else { none }
  var name: Text = @saved?.name else ""
  var memory = @saved.map(host => amount_text(host.memory)) else ""
  var processors = @saved.map(host => amount_text(host.processors)) else ""
  var wish = @saved?.wish else Wish.either
  var turns_on = false
  var problem = ""
  var opened = @saved

  fn check_unchanged() {
    (some(was), some(now)) = (@opened, @saved) else return
    if now != (Host { ..was, is_off: now.is_off }) { refuse_stale_form(was.name) }
  }

  fn save() {
    check_unchanged()
    host = Host {
      name: @name.trim(),
      memory: read_capacity(@memory) catch flaw { refuse(flaw.sentence("memory")) },
      processors: read_capacity(@processors) catch flaw { refuse(flaw.sentence("processors")) },
      wish: @wish,
      is_off: @saved?.is_off == true and not @turns_on,
    }

    changes.revise(it => put_host(edit it, id, host))
    on.close()
  }

  fn remove() {
    known = id else return
    check_unchanged()
    changes.revise(it => remove_host(edit it, known))
    on.close()
  }

  <EditDialog
    title={if id is none { "Add a host" } else { "Edit host" }}
    problem={@problem}
    can_remove={id is not none}
    on.save={save() catch refusal { @problem = refusal.sentence }}
    on.remove={remove() catch refusal { @problem = refusal.sentence }}
    on.close={on.close()}
  >
    <div class="pairs">
      <label>"Name" <input autofocus autocomplete="off" value={edit @name}/></label>
      <label>
        "In the plan"
        <select value={edit @wish}>
          for choice in Wish.all { <option value={choice.name}>{choice.label}</option> }
        </select>
      </label>
      <label>"Memory (GB)" <input inputmode="decimal" value={edit @memory}/></label>
      <label>"Processors (cores)" <input inputmode="decimal" value={edit @processors}/></label>
    </div>
    if @saved?.is_off == true {
      <label><input type="checkbox" checked={edit @turns_on}/>"It has been switched back on"</label>
    }
  </EditDialog>
}
