import icons { Icon }
import widgets/tabs
import widgets/toasts
import widgets/tooltips
import ./state
import ./views/hosts_screen { HostsScreen }
import ./views/machines_screen { MachinesScreen }
import ./views/plan_screen { PlanScreen }

table Screen | label: Str {
  plan | "Plan"
  hosts | "Hosts"
  machines | "Machines"
}

var screen = Screen.plan

view Page() {
  <div>
    <header class="bar">
      <span class="name"><Icon name={icons.server}/>"Consolidation Planner"</span>
      <tabs.Tabs id="screens" class="screens" aria-label="Screens" items={Screen.all} selected={@screen} on.select={@screen = value}>
        view label(item) { {item.label} }
      </tabs.Tabs>
      <div class="tools">
        <button
          class="ghost icon"
          aria-label="Undo"
          data-tip="Undo"
          disabled={not state.can_undo}
          on.click={state.step_back()}
        >
          <Icon name={icons.undo_2}/>
        </button>
        <button
          class="ghost icon"
          aria-label="Redo"
          data-tip="Redo"
          disabled={not state.can_redo}
          on.click={state.step_forward()}
        >
          <Icon name={icons.redo_2}/>
        </button>
      </div>
    </header>
    <main>
      if state.is_save_unreadable {
        <p class="alert warning" role="alert">
          "Your saved fleet couldn't be read, so this is an example."
        </p>
      }
      <tabs.Panel id="screens" class="screen">
        match @screen {
          :plan => <PlanScreen/>
          :hosts => <HostsScreen/>
          :machines => <MachinesScreen/>
        }
      </tabs.Panel>
    </main>
    <toasts.ToastList/>
    <tooltips.Tooltips/>
  </div>
}
