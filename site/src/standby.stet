// Which empty hosts stay on for cover. The rack asks about the moment on show, and the summary
// about now and about the end of the plan.
import ./rules/fleet { Fleet, Step, is_temporary_stop }
import ./rules/inventory { HostId }
import ./rules/plan { after_shutdown }

// A standby's shutdown has been put off until there's cover without it, or the plan has none.
pub type Standby = until_its_turn | for_good

// `future` has the plan's steps from this moment on.
pub fn standby_of(fleet: Fleet, id: HostId, future: [Step]) -> Standby? {
  inventory = fleet.inventory
  if not inventory.needs_cover or not inventory.is_running(id) or inventory.has_guests(id) {
    return none
  }

  if future.has(:shut_down(id)) {
    return if after_shutdown(fleet, id) is none { :until_its_turn } else { none }
  }

  // Unless it's kept, only the need for cover makes a finished plan leave a host empty and running.
  if inventory.hosts[id].wish != :keep and is_empty_after(future, id) { :for_good } else { none }
}

// True if each machine that the steps send to the host moves again.
fn is_empty_after(steps: [Step], host: HostId) -> Bool {
  for at, step in steps {
    if step is :move(_, to) and to == host and not is_temporary_stop(steps, at) { return false }
  }

  true
}
