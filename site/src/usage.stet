// How much of one of a host's resources is used through the day.
import ./rules/demand { Hour, Resource, amount_text, hour_text, hours_in_day }
import ./rules/inventory { HostId, Inventory }

pub data Usage { resource: Resource, hourly: List<Int>, capacity: Int, busiest: Hour }

pub fn Usage.new(inventory: Inventory, host: HostId, resource: Resource) -> Usage {
  hourly = List.filled_by(hours_in_day, hour => inventory.load(host, resource, hour))
  var busiest: Hour = 0
  for hour, load in hourly {
    if load > hourly[busiest] { busiest = hour }
  }

  Usage { resource, hourly, capacity: inventory.hosts[host].capacity(resource), busiest }
}

pub fn Usage.peak(self) -> Int { @hourly[@busiest] }

// This rounds up, so that a host never looks emptier than it is.
pub fn Usage.percent(self) -> Int { (@peak() * 100).ceil_div(@capacity) }

pub fn Usage.summary(self) -> Text {
  when = if @hourly.all(load => load == @peak()) { "all day" } else { "at {hour_text(@busiest)}" }
  "{amount_text(@peak())} of {@resource.quantity(@capacity)} {when}"
}
