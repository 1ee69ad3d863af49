// What the page says about a host's failure, in the summary, a host's chart and the download.
import ./outlook { listed }
import ./rules/cover { Cover, has_every_list }
import ./rules/fleet { Fleet }
import ./rules/inventory { HostId, Inventory }
import ./rules/job { Job }

// How the fleet would stand a failure once the plan is done.
pub data Assurance { is_covered: Bool, when: Text, finding: Text, warning: Text? }

pub fn Assurance.new(end: Fleet, has_steps: Bool) -> Assurance {
  claim result.is_covered == has_every_list(Cover(end))
  claim result.is_covered == (result.finding == "any one host can fail")

  inventory = end.inventory
  gaps = Cover(end).gaps().map(id => inventory.hosts[id].name)
  Assurance {
    is_covered: gaps.is_empty(),
    when: if has_steps { "After this plan" } else { "Now" },
    finding: if gaps.is_empty() {
      "any one host can fail"
    } else {
      "no cover was found for {listed(gaps)}"
    },
    warning: pinned_warning(inventory),
  }
}

fn pinned_warning(inventory: Inventory) -> Text? {
  names = inventory.machines.filter((_, it) => it.is_pinned).map((_, it) => it.name)
  match names.size {
    0 => none
    1 => "{names[0]} is pinned, and would stay down if its host failed."
    else => "{listed(names)} are pinned, and each would stay down if its host failed."
  }
}

// What becomes of each of a running host's machines if it fails.
pub fn lines_for(cover: Cover, failed: HostId) -> List<Text> {
  inventory = cover.fleet.inventory
  list = cover.restart_list(failed) else return ["No cover was found"]
  guests = inventory.guests(failed)
  if guests.is_empty() { return ["There's nothing to restart"] }
  guests.map(id => {
    machine = inventory.machines[id]
    if list.get(id) is some(to) {
      "Restart {machine.name} on {inventory.hosts[to].name}"
    } else if machine.is_pinned {
      "{machine.name} is pinned, and stays down"
    } else {
      "{machine.name} keeps running on {inventory.hosts[machine.host].name}"
    }
  })
}

// The steps, and then what to do if one of the hosts that they leave running fails.
pub fn steps_to_download(job: Job) -> Text {
  end = Cover(job.plan.fleet_after(job.plan.steps.size))
  when = if job.plan.steps.is_empty() { "now" } else { "after this plan" }
  var text = job.checklist()
  for id, host in end.fleet.inventory.hosts {
    if host.is_off { continue }
    if not text.is_empty() { text.add("\n") }
    text.add("If {host.name} fails {when}:\n")
    for line in lines_for(end, id) { text.add("{line}\n") }
  }

  text
}
