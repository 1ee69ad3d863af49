// The controls for looking ahead through the plan.
import icons { Icon }
import ../preview

pub view Player() {
  live has_steps = preview.last_position > 0

  <div class="player" class.ahead={preview.position > 0}>
    <button class="play" disabled={not @has_steps} on.click={preview.toggle_playing()}>
      if preview.is_playing {
        <Icon name={icons.pause}/>"Pause"
      } else {
        <Icon name={icons.play}/>"Play the plan"
      }
    </button>
    <div class="track">
      <p class="caption">{preview.caption}</p>
      <input
        type="range"
        aria-label="Look ahead"
        aria-valuetext={preview.caption}
        min="0"
        max={preview.last_position}
        disabled={not @has_steps}
        value={preview.position}
        on.input={preview.go_to(value)}
      />
    </div>
    <button class="ghost small" disabled={preview.position == 0} on.click={preview.go_to(0)}>
      "Back to now"
    </button>
  </div>
}
