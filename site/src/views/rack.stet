// The picture of the hosts and their machines. All the blocks are in one layer above the shelves,
// so that one can slide from shelf to shelf.
import icons { Icon }
import unicode
import ../changes
import ../preview
import ../rules/demand { Resource }
import ../rules/inventory { HostId, MachineId }
import ../scene { Block, Role, Shelf }
import ../state
import ./day_chart { DayChart }
import ./host_day { HostDay }
import ./player { Player }

// A host's name that has more characters than this loses its middle, or every shelf would be huge.
const longest_name = 64

// The machine under the pointer, whose backups are outlined.
var pointed: MachineId? = none

// Each shelf then lists its machines, since a block that's to scale can be too narrow for its name.
var shows_names = false

pub view Rack() {
  var opened: HostId? = none

  <section class="card rack" aria-label="Rack">
    <Player/>
    <div class="heads">
      <div class="segmented" role="group" aria-label="Size the machines by">
        for resource in Resource.all {
          <button
            class="small"
            aria-pressed={preview.resource == resource}
            on.click={preview.size_by(resource)}
          >
            {resource.label}
          </button>
        }
      </div>
      <span class="hint">"in each host's busiest hour"</span>
      <label class="toggle">
        <input type="checkbox" role="switch" checked={edit @shows_names}/>"Show names"
      </label>
      for resource in Resource.all {
        <span class="head">{resource.label}<br/><span>"by hour, and "</span>"peak"</span>
      }
    </div>
    <div class="shelves">
      for shelf in preview.shown.shelves { <HostShelf shelf={shelf} on.open={@opened = shelf.id}/> }
      if not @shows_names {
        <div class="blocks">
          for block in preview.shown.blocks key (block.machine, block.is_arriving) {
            <MachineBlock block={block}/>
          }
          if preview.shown.flight() is some((from, to)) { <Flight from={from} to={to}/> }
        </div>
      }
    </div>
    <Legend/>
  </section>
  if @opened is some(id) {
    <HostDay
      fleet={preview.shown.fleet}
      id={id}
      moment={preview.caption}
      on.close={@opened = none}
    />
  }
}

view HostShelf(shelf: Shelf, on.open) {
  <div class="shelf is-{shelf.status.name}">
    <div class="host">
      <button
        class="plain"
        aria-label={shelf.name}
        data-tip="See a day on {shelf.name}"
        on.click={on.open()}
      >
        {shortened(shelf.name)}
      </button>
      <small>{shelf.status.label}</small>
    </div>
    if @shows_names {
      <div class="names" role="group" aria-label="Machines on {shelf.name}">
        for block in preview.shown.blocks_on(shelf.id) key (block.machine, block.is_arriving) {
          <MachineBlock block={block}/>
        }
      </div>
    } else {
      <div>
        <div class="tray" style.width="{shelf.width}%">
          <span class="size">
            {preview.resource.quantity(shelf.usages[Int(preview.resource)].capacity)}
          </span>
          <span class="reserve" style.width="{100 - state.now.fill_limit}%"></span>
        </div>
      </div>
    }
    for usage in shelf.usages key usage.resource {
      <div class="usage" data-tip={usage.summary()}>
        <DayChart hourly={usage.hourly} top={usage.capacity}/>
        <span class="sr-only">"{usage.resource.label} peak"</span>
        <span class="peak-{usage.resource.name}">"{usage.percent()}%"</span>
      </div>
    }
  </div>
}

fn shortened(name: Str) -> Text {
  length = unicode.grapheme_count(name)
  if length <= longest_name { return name }
  kept = longest_name / 2
  end = name[unicode.first_graphemes(name, length - kept).size..]
  "{unicode.first_graphemes(name, kept)}…{end}"
}

view MachineBlock(block: Block) {
  inventory = preview.shown.fleet.inventory
  machine = inventory.machines.get(block.machine) else return
  host = preview.shown.shelves.get(block.row) else return
  backups = inventory.backups_of(block.machine)
  backup_note = if backups.is_empty() {
    ""
  } else {
    " Backs up {inventory.backup_names(block.machine).join(", ")}."
  }

  <button
    class="plain block is-{block.role.name}"
    class.arriving={block.is_arriving}
    class.moving={machine.moving_to is not none}
    class.partner={@pointed is some(id) and backups.has(id)}
    style.top="{100.0 * (F64(block.row) + 0.5) / F64(preview.shown.shelves.size)}%"
    style.left="{block.left}%"
    style.width="{block.width}%"
    aria-label="Pin {machine.name}, {if block.is_arriving { "arriving on" } else { "on" }} {host.name}"
    aria-pressed={machine.is_pinned}
    data-tip="{machine.name}: {preview.resource.quantity(block.amount)}.{backup_note}"
    on.click={changes.toggle_pin(block.machine)}
    on.pointerenter={@pointed = block.machine}
    on.pointerleave={@pointed = none}
  >
    if machine.is_pinned { <Icon name={icons.pin}/> }
    <span>{machine.name}</span>
    if not backups.is_empty() { <Icon name={icons.link_2}/> }
  </button>
}

// The drawing's units are percentages across, and shelves down.
view Flight(from: Block, to: Block) {
  edge = if to.row > from.row { 0.27 } else { -0.27 }
  (x1, y1) = (from.left + from.width / 2.0, F64(from.row) + 0.5 + edge)
  (x2, y2) = (to.left + to.width / 2.0, F64(to.row) + 0.5 - edge)
  middle = (y1 + y2) / 2.0

  <svg
    class="flight"
    viewBox="0 0 100 {preview.shown.shelves.size}"
    preserveAspectRatio="none"
    aria-hidden="true"
  >
    <path d="M{x1} {y1}C{x1} {middle} {x2} {middle} {x2} {y2}"/>
  </svg>
}

view Legend() {
  <ul class="legend">
    for role in Role.all {
      <li><span class="swatch is-{role.name}"></span>{role.label}</li>
    }
    if state.now.fill_limit < 100 and not @shows_names {
      <li><span class="swatch reserve"></span>"Kept spare"</li>
    }
    <li><Icon name={icons.link_2}/>"Has a backup"</li>
    <li><Icon name={icons.pin}/>"Click a machine to pin it"</li>
  </ul>
}
