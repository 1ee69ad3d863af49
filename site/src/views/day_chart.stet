import ../rules/demand { hour_text }

// A small picture of a day's demand, with midnight at the left and `top` at the top.
pub view DayChart(hourly: [Int], top: Int) {
  <svg class="day" viewBox="0 0 24 100" preserveAspectRatio="none" aria-hidden="true">
    <path d={outline(hourly, top)}/>
  </svg>
}

pub view HourAxis() {
  <div class="axis" aria-hidden="true">
    for hour in [0, 6, 12, 18, 24] { <span>{hour_text(hour)}</span> }
  </div>
}

fn outline(hourly: [Int], top: Int) -> Text {
  "M0 100" + hourly.map(amount => "V{100 - amount * 100 / max(top, 1)}h1").join("") + "V100z"
}

expect outline([0, 50, 200], 200) == "M0 100V100h1V75h1V0h1V100z"
