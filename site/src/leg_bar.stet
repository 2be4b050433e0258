// A journey, with a bar for how much of the performer's driving allowance it takes.
import ../../share/wording
import ../../src/legs { Leg }

pub view LegBar(leg: Leg) {
  live used = min(100, (leg.minutes else 0) * 100 / max(1, leg.allowance))
  live days = leg.days.with_noun("day", "days")

  <div class="leg" class.over={not leg.fits}>
    <span>"{leg.from} → {leg.to}"</span>
    <b>{driving_time(leg)}</b>
    <div class="track"><div class="used" style.width="{@used}%"></div></div>
    <small class="muted">"{@days} to drive it, so up to {wording.duration(leg.allowance)}"</small>
    if leg.late_change is some(why) { <small class="muted">{why}</small> }
  </div>
}

pub fn driving_time(leg: Leg) -> Text { leg.minutes.map(wording.duration) else "No time yet" }
