// The keyboard shortcuts. Ticking a step off has none, since a stray key mustn't say that it's
// done.
import widgets/shortcuts { Command }
import ./planning
import ./preview
import ./state

pub type Action = undo | redo | play | look_ahead | look_back | replan

pub const all: List<Command<Action>> = [
  Command { id: :play, label: "Play or pause the plan", keys: "p" },
  Command { id: :look_ahead, label: "Look one moment ahead", keys: "j" },
  Command { id: :look_back, label: "Look one moment back", keys: "k" },
  Command { id: :replan, label: "Replan from here", keys: "r" },
  Command { id: :undo, label: "Undo", keys: "mod+z" },
  Command { id: :redo, label: "Redo", keys: "mod+shift+z" },
]

pub fn available(is_plan_shown: Bool) -> List<Command<Action>> {
  all.filter(command => is_plan_shown or command.id is :undo | :redo)
}

pub fn run(chosen: Action) {
  match chosen {
    :undo => state.undo_change()
    :redo => state.redo_change()
    :play => preview.toggle_playing()
    :look_ahead => preview.go_to(min(preview.position + 1, preview.last_position))
    :look_back => preview.go_to(max(preview.position - 1, 0))
    :replan => planning.replan()
  }
}
