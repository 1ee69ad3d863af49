import icons { Icon }
import ../state

// Stands in for the plan until there's something to plan.
pub view Welcome(on.enter_hosts, on.enter_machines, on.import) {
  live has_host = state.now.has_running_host()

  <div class="empty">
    <Icon name={icons.server}/>
    <h1>
      if @has_host { "Now add your machines" } else { "Start with your hosts" }
    </h1>
    <p>
      "Enter each host's memory and processors, and then the machines that run on it. The plan appears here."
    </p>
    <div class="row">
      <button class.primary={not @has_host} on.click={on.enter_hosts()}>"Enter hosts"</button>
      if @has_host {
        <button class="primary" on.click={on.enter_machines()}>"Enter machines"</button>
      }
      <button on.click={on.import()}>"Import a spreadsheet"</button>
    </div>
  </div>
}
