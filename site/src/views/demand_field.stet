// A field for a day's demand. Its text is all that it keeps, and the buttons and the pad rewrite
// that.
import ../rules/demand { Day, Resource, Shape, day_text, peak, read_day, shape_of, steady, whole }
import ./sketch_pad { SketchPad }

pub view DemandField(resource: Resource, edit text: Text) {
  live day: Day? = read_day(@text) catch _ { none }

  // Text that can't be read is left for its author to mend.
  fn rewrite(changed: Day) {
    if @day is not none or @text.is_blank() { @text = day_text(changed) }
  }

  <div class="demand" role="group" aria-label="{resource.label} by hour">
    <label>
      "{resource.label} ({resource.unit})" <input autocomplete="off" value={edit @text}/>
    </label>
    <div class="segmented">
      for shape in Shape.all {
        <button
          type="button"
          class="small"
          aria-label="{resource.label}: {shape.label}"
          aria-pressed={@day is some(day) and shape_of(day) == shape}
          on.click={rewrite(shape.day(peak(@day else steady(whole))))}
        >
          {shape.label}
        </button>
      }
    </div>
    <SketchPad day={@day else steady(0)} resource={resource} on.draw={rewrite(value)}/>
  </div>
}
