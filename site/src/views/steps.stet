// The numbered list of steps. Only the first that's left can be started or ticked off, since each
// is safe only after those before it. A later one can be brought to the top, if the rules allow.
import icons { Icon }
import ../changes
import ../planning
import ../preview
import ../rules/fleet { Step }
import ../rules/job { Instruction }
import ../state

// Older finished steps are folded away, so that the next step stays in sight in a long job.
const recent_steps = 3

const next_step_id = "next-step"

pub view Steps() {
  var shows_all = false
  live done = state.current.done
  live total = @done.size + state.remaining.size
  live is_planning = state.current.needs_planning
  live older = if state.remaining.is_empty() and not @is_planning {
    0
  } else {
    max(@done.size - recent_steps, 0)
  }

  <section class="card steps" aria-labelledby="steps-title" tabindex="-1">
    <header>
      <h2 id="steps-title">"Steps"</h2>
      if @total > 0 {
        <span class="muted tally">"{@done.size} of {@total} done"</span>
      }
      <button class="small" disabled={@is_planning} on.click={planning.replan()}>
        <Icon name={icons.refresh_cw}/>"Replan from here"
      </button>
    </header>
    if @older > 0 {
      <button class="ghost small" aria-expanded={@shows_all} on.click={@shows_all = not @shows_all}>
        "{if @shows_all { "Hide" } else { "Show" }} {@older.with_noun("earlier step", "earlier steps")}"
      </button>
    }
    <ol class.planning={@is_planning}>
      for at, instruction in @done key at {
        if at < @older and not @shows_all { continue }
        <li class="done">
          <span class="marker">"{at + 1}"</span>
          <Wording instruction={instruction}/>
          <span role="img" aria-label="Done"><Icon name={icons.check}/></span>
        </li>
      }
      for at, instruction in state.remaining key at {
        <li
          id={if at == 0 { next_step_id } else { none }}
          tabindex={if at == 0 { -1 } else { none }}
          class="to-do"
          class.next={at == 0}
          class.shown={preview.step == at}
          class.shutdown={instruction is :shut_down(_)}
        >
          <span class="marker">"{@done.size + at + 1}"</span>
          <button class="plain" data-tip={tip_for(instruction)} on.click={preview.show_step(at)}>
            <Wording instruction={instruction}/>
          </button>
          if at == 0 and state.current.plan.steps.first() is some(step) { <Actions step={step}/> }
          if at > 0 {
            // With the key, the next step in this place has a new button, which drops a second tap.
            <button
              key={instruction.sentence()}
              class="ghost small choose"
              aria-label="Do this next: {instruction.sentence()}"
              disabled={@is_planning}
              on.click={if event.click_count < 2 { do_next(at) }}
            >
              "Do this next"
            </button>
          }
        </li>
      }
    </ol>
    if @total == 0 and not @is_planning { <p class="empty">"There are no steps to take."</p> }
  </section>
}

// The focus goes to the step and not to "Mark done", which a second Enter would press.
fn do_next(at: Size) {
  if not changes.do_next(at) { return }
  Window.focus(next_step_id)
  Window.scroll_into_view(next_step_id)
}

fn tip_for(instruction: Instruction) -> Str? {
  :move(trip) = instruction else return none
  if trip.is_temporary { "It waits there to make room, and moves again later" } else { none }
}

view Wording(instruction: Instruction) {
  <span class="wording">
    match instruction {
      :shut_down(host) => {
        "Switch off " <b>{host}</b>
      }
      :move(trip) => {
        "Move " <b>{trip.machine}</b> " from {trip.from} to {trip.to}"
        if trip.is_temporary {
          " "
          <span class="stop">"temporary stop"</span>
        }
      }
    }
  </span>
}

view Actions(step: Step) {
  live is_moving = state.current.is_moving()
  live advice = state.current.advice_to_cancel()

  // The second click of a double click is ignored, since it would land on the next step's button.
  <fieldset class="actions" aria-label="Next step" disabled={state.current.needs_planning}>
    if @is_moving { <p>"It's moving now, and counts against both hosts."</p> }
    if @advice is some(advice) { <p class="advice">{advice}</p> }
    <button class="primary small" on.click={if event.click_count < 2 { changes.tick_off() }}>
      <Icon name={icons.check}/>"Mark done"
    </button>
    if step is :move(machine, _) {
      <button
        class="small"
        on.click={
          if event.click_count > 1 { return }
          if @is_moving { changes.cancel_move() } else { changes.start_move() }
        }
      >
        if @is_moving { "Cancel move" } else { "Mark started" }
      </button>
      <button
        class="ghost small"
        data-tip="Pin it where it is, and plan again"
        on.click={if event.click_count < 2 { changes.set_pinned(machine, true) }}
      >
        <Icon name={icons.pin}/>"Can't move"
      </button>
    }
  </fieldset>
}
