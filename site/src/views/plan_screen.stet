import ../changes
import ../outages { Assurance }
import ../outlook { Outlook }
import ../rules/inventory { fill_limits }
import ../state
import ./rack { Rack }
import ./steps { Steps }

pub view PlanScreen() {
  <Summary/>
  <div class="workspace">
    <Rack/>
    <Steps/>
  </div>
}

view Summary() {
  live ahead = Outlook(state.current)

  <div class="summary">
    <hgroup aria-live="polite">
      <h1>{@ahead.headline}</h1>
      <p class="detail">{@ahead.detail}</p>
      <div class="cover">
        if @ahead.assurance is some(assurance) { <CoverNote assurance={assurance}/> }
      </div>
    </hgroup>
    <dl>
      for figure in @ahead.figures {
        <div>
          <dt>{figure.label}</dt>
          <dd>
            {figure.now} if figure.after != figure.now { " → " <b>{figure.after}</b> }
          </dd>
        </div>
      }
    </dl>
    <div class="settings">
      <label class="limit">
        "Fill hosts up to"
        <select value={state.now.fill_limit} on.change={changes.set_fill_limit(value)}>
          for limit in fill_limits { <option value={limit}>"{limit}%"</option> }
        </select>
      </label>
      <label class="survive">
        <input
          type="checkbox"
          checked={state.now.needs_cover}
          on.change={changes.set_needs_cover(checked)}
        />
        "Survive the loss of any one host"
      </label>
    </div>
  </div>
}

view CoverNote(assurance: Assurance) {
  <p class={if assurance.is_covered { "success" } else { "warning" }}>
    "{assurance.when}, {assurance.finding}."
  </p>
  if assurance.warning is some(warning) { <p class="warning">{warning}</p> }
}
