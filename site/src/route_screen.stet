// The tour from door to door, to read or print.
import time { Date }
import ../../share/wording
import ../../src/itinerary { Stage }
import ../../src/tours
import ./layout { Shell }
import ./leg_bar { LegBar }
import ./tour_header { TourHeader }

view RouteScreen(tour_id: Text) at "/tours/{tour_id}/route" in Shell {
  live tour = await Server.tours.one(tour_id)
  live stages = await Server.itinerary.stages(tour_id)

  <TourHeader tour_id={tour_id} tour={@tour}/>
  if @stages.is_empty() {
    <p class="empty">"Your route will appear here once a hall has booked."</p>
  } else {
    <Problems tour_id={tour_id} stages={@stages}/>
    <Totals stages={@stages} nights={@tour.returns.day_number() - @tour.leaves.day_number()}/>
    <ol class="road">
      <li><Stop date={@tour.leaves} name="Leave home"/></li>
      for stage in @stages {
        <li>
          <div class="stretch"><LegBar leg={stage.leg}/></div>
          <Stop
            date={stage.arrives}
            name={if stage.is_homeward { "Back home" } else { stage.leg.to }}
          />
        </li>
      }
    </ol>
  }
}

view Stop(date: Date, name: Str) {
  <div class="stop"><time>{wording.day(date)}</time><h3>{name}</h3></div>
}

view Totals(stages: [Stage], nights: Int) {
  live shows = stages.count(stage => not stage.is_homeward)
  live known = stages.filter_map(stage => stage.leg.minutes)
  live at_least = if @known.size < stages.size { "+" } else { "" }

  <dl class="stats">
    <div><dt>"Driving in all"</dt><dd>"{wording.duration(@known.sum())}{@at_least}"</dd></div>
    <div>
      <dt>"Longest journey"</dt><dd>"{wording.duration(@known.max() else 0)}{@at_least}"</dd>
    </div>
    <div><dt>"Nights with no show"</dt><dd>{nights - @shows}</dd></div>
  </dl>
}

pub view Problems(tour_id: Str, stages: [Stage]) {
  for stage in stages {
    problem = stage.problem else continue
    <div class="alert danger problem">
      <p>
        <b>"Check the drive for {wording.day(stage.arrives)}."</b>
        " {problem} "
        if stage.leg.late_change is some(why) { "{why} " }
        <a href="/tours/{tour_id}/drives?place={stage.from}">"See the driving times"</a>
      </p>
    </div>
  }
}
