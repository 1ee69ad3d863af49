import ./samples { sample }

const m0 = MachineId(0)
const m1 = MachineId(1)

test "a breach is explained with names and numbers" {
  expect approve(sample([10], [(0, 6), (0, 5)])) fails Problem {
    sentence: "h0 would need 11 GB at 00:00, and has only 10 GB.",
  }

  expect approve(sample([10], [(0, 1), (0, 1)], [(0, 1)])) fails Problem {
    sentence: "m0 and m1 back each other up, so they can't both be on h0.",
  }
}

test "a machine may keep its own name, but not take another's" {
  var inventory = sample([10], [(0, 1), (0, 1)])
  expect put_machine(edit inventory, m0, copy inventory.machines[m0]) == m0
  renamed = Machine { ..inventory.machines[m0], name: each("M1", " ", "\u{200d}", "a;b") }
  expect put_machine(edit inventory, m0, renamed) fails Problem { .. }
}

test "no character that can't be seen makes a name, or makes one different" {
  for code in 0..=0xffff {
    unseen = Char.of(u32(code)) else continue
    if not "{unseen}".is_blank() and not unicode.is_default_ignorable(unseen) { continue }
    var inventory = sample([10], [])
    for name in ["{unseen}", "{unseen} {unseen}", "{unseen}h0", "h0 {unseen}"] {
      host = Host { ..inventory.hosts[HostId(0)], name }
      expect put_host(edit inventory, none, host) fails Problem { .. }
    }
  }
}

test "a moving machine can be renamed, but not put elsewhere" {
  var inventory = sample([10, 10], [(0, 1)])
  renamed = Machine { ..inventory.machines[m0], name: "web" }
  inventory.machines[m0].moving_to = HostId(1)
  _ = put_machine(edit inventory, m0, renamed)
  expect inventory.machines[m0].moving_to == HostId(1)
  expect put_machine(edit inventory, m0, Machine { ..renamed, host: HostId(1) }) fails Problem {
    ..,
  }
}

test "a new machine isn't moving" {
  var inventory = sample([10, 10], [(0, 1)])
  moving = Machine { ..inventory.machines[m0], name: "web", moving_to: HostId(1) }
  added = put_machine(edit inventory, none, moving)
  expect inventory.machines[added].moving_to is none
}

test "a new machine doesn't inherit the backups of one that was removed" {
  var inventory = sample([10, 10], [(0, 1), (1, 1)], [(0, 1)])
  spare = copy inventory.machines[m1]
  remove_machine(edit inventory, m1)
  added = put_machine(edit inventory, none, spare)
  expect inventory.backups_of(added) == []
}

test "only an empty host can be removed" {
  var inventory = sample([10, 10], [(0, 1)])
  expect remove_host(edit inventory, HostId(0)) fails Problem { .. }
  remove_host(edit inventory, HostId(1))
  expect inventory == sample([10], [(0, 1)])
}

test "an inventory can't have two moves under way, or a pinned machine that's moving" {
  var inventory = sample([10, 10], [(0, 1), (0, 1)])
  for id in [m0, m1] { inventory.machines[id].moving_to = HostId(1) }
  expect approve(inventory) fails Problem { sentence: "m0 and m1 can't move at once." }
  set_pinned(edit inventory, m0, true)
  expect approve(inventory) succeeds
  inventory.machines[m1].is_pinned = true
  expect approve(inventory) fails Problem { sentence: "m1 can't be pinned while it's moving." }
}
