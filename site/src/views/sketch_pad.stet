// A bar for each hour of a day, whose heights can be drawn with the pointer.
import ../rules/demand { Amount, Day, Hour, Resource, hours_in_day, max_amount, peak, whole }
import ./day_chart { HourAxis }

// A bar snaps to one of this many heights, so that the numbers stay round.
const notches = 20

data Point { hour: Hour, notch: Int }

// The scale is held during a stroke, or it would grow under the pointer.
data Stroke { drawn: Day, top: Int, last: Point }

pub view SketchPad(day: Day, resource: Resource, on.draw: Day) {
  var stroke: Stroke? = none
  live top = @stroke?.top else round_number_above(peak(day))

  fn draw_to(point: Point) {
    drawn = with_line(@stroke?.drawn else day, @stroke?.last else point, point, @top)
    @stroke = Stroke { drawn, top: @top, last: point }
    on.draw(drawn)
  }

  <div class="pad">
    <svg
      class="sketch-{resource.name}"
      viewBox="0 0 24 100"
      preserveAspectRatio="none"
      role="img"
      aria-label="{resource.label} through the day"
      on.pointerdown={if event.button == 0 { draw_to(point_of(event)) }}
      on.pointermove={if @stroke is not none { draw_to(point_of(event)) }}
      on.pointerup={@stroke = none}
      on.pointercancel={@stroke = none}
    >
      for hour, amount in day key hour {
        height = F64(amount) * 100.0 / F64(@top)
        <rect x={F64(hour) + 0.08} y={100.0 - height} width="0.84" height={height}/>
      }
    </svg>
    <span class="scale">{resource.quantity(@top)}</span>
    <HourAxis/>
  </div>
}

fn point_of(pointer: PointerEvent) -> Point {
  Point {
    hour: (pointer.x / pointer.width * F64(hours_in_day)).floor()
      .to_int_clamped(0, hours_in_day - 1),
    notch: ((1.0 - pointer.y / pointer.height) * F64(notches)).round().to_int_clamped(0, notches),
  }
}

// A quick stroke skips some hours, so this sets every hour between its two ends.
fn with_line(take day: Day, from: Point, to: Point, top: Int) -> Day {
  span = Int(to.hour) - from.hour
  for hour in min(from.hour, to.hour)..=max(from.hour, to.hour) {
    notch = if span == 0 {
      to.notch
    } else {
      from.notch + (to.notch - from.notch) * (Int(hour) - from.hour) / span
    }

    day[hour] = Amount(top * notch / notches)
  }

  day
}

fn round_number_above(amount: Amount) -> Int {
  var power = whole
  loop {
    for factor in [1, 2, 5] {
      if power * factor > amount { return min(power * factor, max_amount) }
    }

    power *= 10
  }
}

expect [0, 100, 800, 4800, max_amount].map(it => round_number_above(it))
  == [100, 200, 1000, 5000, max_amount]
