// What the box "Survive the loss of any one host" asks of a plan.
part of plan

fn loses_cover(start: Fleet, steps: [Step]) -> Bool {
  proved require outcome(start, steps) is not none
  claim result == not keeps_cover(start, steps)

  if not start.inventory.needs_cover or not steps.any(step => step is :shut_down(_)) {
    return false
  }

  var current = start
  for at, step in steps {
    invariant identical(some(current), outcome(start, steps[..at]))
    invariant identical(outcome(current, steps[at..]), outcome(start, steps))
    invariant every earlier in 0..at {
      if steps[earlier] is :shut_down(_) or earlier == steps.size - 1 {
        ends_covered(start, steps[..earlier + 1])
      }
    }

    proof takes_one_more_step(start, steps, at)
    current = after_step(current, step) else panic("the steps have been replayed")
    if (step is :shut_down(_) or at == steps.size - 1) and not is_covered(current) { return true }
  }

  false
}

// With the box ticked, every running host is covered right after each shutdown, and at the end of
// steps that have one.
pub spec fn keeps_cover(start: Fleet, steps: [Step]) -> Bool {
  every at in 0..steps.size {
    if start.inventory.needs_cover and steps[at] is :shut_down(_) {
      ends_covered(start, steps[..at + 1]) and ends_covered(start, steps)
    }
  }
}

spec fn ends_covered(start: Fleet, steps: [Step]) -> Bool {
  outcome(start, steps) is some(end) and is_covered(end)
}
