// Which moment of the plan the rack shows. Looking ahead changes nothing in the job.
import ./rules/demand { Resource }
import ./scene { Frame, Scene }
import ./state

pub var resource = Resource.memory
pub var position = 0
pub var is_playing = false

live frames = scene.frames(state.current.plan)
pub live last_position = @frames.size - 1

// A plan that has just changed may not have this position, until `rewind` has run.
live frame = @frames.get(@position) else Frame {}
pub live shown = Scene(state.current, @frame, @resource)

// Which of the remaining steps is being looked at.
pub live step: Int? = if @frame.is_moving {
  @frame.steps_done
} else if @frame.steps_done > 0 {
  @frame.steps_done - 1
} else {
  none
}

pub live caption = if @step is some(at) {
  number = state.current.done.size + at + 1
  "{if @frame.is_moving { "During" } else { "After" }} step {number}: {state.remaining[at].sentence()}"
} else {
  "The hosts as they are now"
}

task rewind {
  restart on state.current.plan

  go_to(0)
}

task play {
  run while @is_playing

  while @position < @last_position {
    @position += 1
    await sleep(if @frame.is_moving { 1100ms } else { 700ms })
  }

  @is_playing = false
}

pub fn size_by(chosen: Resource) { @resource = chosen }

pub fn go_to(chosen: Int) {
  @is_playing = false
  @position = chosen
}

pub fn show_step(at: Size) {
  go_to(
    @frames.find_where(it => it.steps_done > at or (it.steps_done == at and it.is_moving))
      else return
  )
}

pub fn toggle_playing() {
  if not @is_playing and @position == @last_position { @position = 0 }
  @is_playing = not @is_playing
}
