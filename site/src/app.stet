import icons { Icon }
import widgets/dialog
import widgets/shortcuts
import widgets/tabs
import widgets/toasts
import widgets/tooltips
import ./changes
import ./commands
import ./state
import ./views/fleet_menu { FleetMenu }
import ./views/hosts_screen { HostsScreen }
import ./views/import_dialog { ImportDialog }
import ./views/machines_screen { MachinesScreen }
import ./views/plan_screen { PlanScreen }
import ./views/welcome { Welcome }

table Screen | label: Str {
  plan       | "Plan"
  hosts      | "Hosts"
  machines   | "Machines"
}

var screen = Screen.plan
var is_importing = false
var shows_shortcuts = false

view Page() {
  var listener = shortcuts.Listener()
  live available = commands.available(@screen == :plan)

  <div on.keydown={if @listener.press(event, @available) is some(chosen) { commands.run(chosen) }}>
    <TopBar/>
    <main>
      if state.store.is_unreadable and state.is_example {
        <p class="alert warning" role="alert">
          "Your saved fleet couldn't be read, so this is an example. Any change here will replace it."
        </p>
      }
      <tabs.Panel id="screens" class="screen">
        match @screen {
          :plan if state.now.machines.is_empty() => {
            <Welcome
              on.enter_hosts={@screen = :hosts}
              on.enter_machines={@screen = :machines}
              on.import={@is_importing = true}
            />
          }
          :plan => <PlanScreen/>
          :hosts => <HostsScreen/>
          :machines => <MachinesScreen/>
        }
      </tabs.Panel>
      if state.store.has_unsaved_work {
        <p class="alert danger unsaved" role="alert">
          "Your latest changes aren't saved in this browser, and a reload will lose them. "
          "Use the Fleet menu to export the fleet and download the steps."
        </p>
      }
    </main>
    if @is_importing { <ImportDialog on.close={@is_importing = false}/> }
    if @shows_shortcuts { <ShortcutsDialog/> }
    <dialog.ConfirmDialog/>
    <toasts.ToastList/>
    <tooltips.Tooltips/>
  </div>
}

view TopBar() {
  <header class="bar">
    <span class="name"><Icon name={icons.server}/>"Consolidation Planner"</span>
    <tabs.Tabs
      id="screens"
      class="screens"
      aria-label="Screens"
      items={Screen.all}
      selected={@screen}
      on.select={@screen = value}
    >
      view label(item) { {item.label} }
    </tabs.Tabs>
    <div class="tools">
      if state.is_example {
        <span class="example wide-only">
          "This is an example. "
          <button class="link" on.click={changes.start_empty()}>"Enter your own"</button>
        </span>
      }
      <button
        class="ghost icon"
        aria-label="Undo"
        data-tip="Undo"
        disabled={not state.can_undo}
        on.click={state.undo_change()}
      >
        <Icon name={icons.undo_2}/>
      </button>
      <button
        class="ghost icon"
        aria-label="Redo"
        data-tip="Redo"
        disabled={not state.can_redo}
        on.click={state.redo_change()}
      >
        <Icon name={icons.redo_2}/>
      </button>
      <FleetMenu on.import={@is_importing = true} on.help={@shows_shortcuts = true}/>
    </div>
  </header>
}

view ShortcutsDialog() {
  <dialog.Dialog aria-label="Keyboard shortcuts" on.close={@shows_shortcuts = false}>
    <div class="stack">
      <h2>"Keyboard shortcuts"</h2>
      <shortcuts.Sheet commands={commands.all}/>
      <button on.click={@shows_shortcuts = false}>"Close"</button>
    </div>
  </dialog.Dialog>
}
