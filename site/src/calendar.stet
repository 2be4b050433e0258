// A tour's nights, laid out in weeks.
import time { Date }
import ../../share/wording

pub type Tone = open | booked | held | taken | closed | night_off | trouble

const weekdays: List<Text> = ["Mon", "Tue", "Wed", "Thu", "Fri", "Sat", "Sun"]

// The children are a NightTile for each night, starting with `first`.
pub view Calendar(first: Date, children: view()) {
  <div class="calendar">
    for name in weekdays { <span class="weekday" aria-hidden="true">{name}</span> }
    for blank in 0..time.days_between(first.monday(), first) key blank {
      <span class="blank"></span>
    }
    children()
  </div>
}

pub view NightTile(date: Date, tone: Tone, label: Str, on.open) {
  <button
    class="plain night {tone.name}"
    aria-label="{wording.day(date)}: {label}"
    on.click={on.open()}
  >
    <span class="date"><b>{date.day}</b><small>{wording.month(date)}</small></span>
    <span class="label">{label}</span>
  </button>
}
