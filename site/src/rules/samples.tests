// Short ways to build inventories and steps in tests. Sizes are in whole gigabytes and cores, and
// ids are positions.
import ./demand { steady, whole }
import ./fleet { Step }
import ./inventory { Host, HostId, Inventory, Machine, MachineId }

// Each machine is given as its host and its memory. It needs one of its host's eight cores.
pub fn sample(hosts: [Int], machines: [(Int, Int)], backups: [(Int, Int)] = []) -> Inventory {
  var built = Inventory { backups: backups.map(((a, b)) => (MachineId(a), MachineId(b))) }
  for at, memory in hosts {
    built.hosts[HostId(at)] = Host { name: "h{at}", memory: memory * whole, processors: 8 * whole }
  }

  for at, (host, memory) in machines {
    built.machines[MachineId(at)] = Machine {
      name: "m{at}",
      memory: steady(memory * whole),
      processors: steady(whole),
      host: HostId(host),
    }
  }

  built
}

pub fn move(machine: Int, to: Int) -> Step { :move(MachineId(machine), HostId(to)) }
pub fn off(host: Int) -> Step { :shut_down(HostId(host)) }
