// One host's day at the moment that the rack shows, with its machines' demand stacked hour by hour.
import widgets/dialog
import ../outages { lines_for }
import ../rules/cover { Cover }
import ../rules/demand { Hour, Resource, hour_text, hours_in_day }
import ../rules/fleet { Fleet }
import ../rules/inventory { HostId, Inventory }
import ../usage { Usage }
import ./day_chart { HourAxis }

// One machine's part of one hour's bar, in percent of the host's capacity.
data Slab { layer: Int, hour: Hour, bottom: F64, height: F64, tip: Text }

pub view HostDay(fleet: Fleet, id: HostId, moment: Str, on.close) {
  var hour: Hour = 0

  inventory = fleet.inventory
  host = inventory.hosts.get(id) else return
  guests = inventory.guests(id)

  <dialog.Dialog class="host-day" aria-label="A day on {host.name}" on.close={on.close()}>
    <div class="stack">
      <hgroup><h2>"A day on {host.name}"</h2><p>{moment}</p></hgroup>
      <label>
        "Figures at {hour_text(@hour)}"
        <input type="range" autofocus min="0" max={hours_in_day - 1} value={edit @hour}/>
      </label>
      <div class="pairs">
        for resource in Resource.all {
          <StackedChart
            used={Usage(inventory, id, resource)}
            slabs={stack(inventory, id, resource)}
            hour={@hour}
          />
        }
      </div>
      <ul class="key">
        for layer, guest in guests key layer {
          <li>
            <span style.background-color="oklch(0.74 0.12 {hue(layer)})"></span>
            {inventory.machines[guest].name}
          </li>
        }
        if guests.is_empty() { <li>"No machine runs here."</li> }
      </ul>
      <small class="muted">"The dashed line is all that the host has."</small>
      if not host.is_off { <Outage fleet={fleet} id={id}/> }
      <button class="close" on.click={on.close()}>"Close"</button>
    </div>
  </dialog.Dialog>
}

view Outage(fleet: Fleet, id: HostId) {
  live lines = lines_for(Cover(fleet), id)

  <section class="outage" aria-labelledby="outage-title">
    <h3 id="outage-title">"If this host fails"</h3>
    <ul>
      for at, line in @lines key at { <li>{line}</li> }
    </ul>
  </section>
}

view StackedChart(used: Usage, slabs: [Slab], hour: Hour) {
  <figure>
    <figcaption><b>{used.resource.label}</b> " {used.summary()}"</figcaption>
    <svg viewBox="0 0 24 100" preserveAspectRatio="none" aria-hidden="true">
      for at, slab in slabs key at {
        <rect
          x={F64(slab.hour) + 0.06}
          y={100.0 - slab.bottom - slab.height}
          width="0.88"
          height={slab.height}
          fill="oklch(0.74 0.12 {hue(slab.layer)})"
          data-tip={slab.tip}
        />
      }
    </svg>
    <HourAxis/>
    <ul class="readings">
      for slab in slabs.filter(it => it.hour == hour) key slab.layer { <li>{slab.tip}</li> }
    </ul>
  </figure>
}

fn stack(inventory: Inventory, host: HostId, resource: Resource) -> List<Slab> {
  capacity = F64(inventory.hosts[host].capacity(resource))
  var slabs = List<Slab>(), filled = List.filled(hours_in_day, 0.0)
  for layer, guest in inventory.guests(host) {
    machine = inventory.machines[guest]
    for hour in 0..hours_in_day {
      amount = machine.demand(resource, hour)
      height = 100.0 * F64(amount) / capacity
      tip = "{machine.name}: {resource.quantity(amount)} at {hour_text(hour)}"
      slabs.push(Slab { layer, hour, bottom: filled[hour], height, tip })
      filled[hour] += height
    }
  }

  slabs
}

// Turning by the golden angle keeps neighboring layers apart, however many there are.
fn hue(layer: Int) -> Int { (250 + layer * 137) % 360 }
