// The chart beside the order, with a bar for each find's work and a mark where the machines come.
import icons { Icon }
import time { Date }
import ../../share/limits { days_to_shade }
import ../../src/outlook { Outlook }
import ./words

const least_days = 14

// A zone's date is brought into view if it's no more than this long after the work ends.
const days_to_look_ahead = 14

// The chart runs for `days` from today. `rest_days` count from today too.
pub data Scale { today: Date, days: Int, rest_days: List<Int> }

pub fn Scale.new(today: Date, finds: [Outlook], rest_days: [Date]) -> Scale {
  work_ends = finds.map(find => time.days_between(today, find.work?.last else today)).max() else 0
  arrivals = finds.map(find => time.days_between(today, find.arrival))
  last_arrival = arrivals.filter(day => day <= work_ends + days_to_look_ahead).max() else 0
  days = max(least_days, max(work_ends, last_arrival) + 6)

  resting = rest_days.map(day => time.days_between(today, day))
  Scale { today, days, rest_days: resting.filter(day => day < days <= days_to_shade) }
}

// How far across the chart a day begins, or with `plus: 1` ends.
fn Scale.percent(self, day: Date, plus: Int = 0) -> F64 {
  100.0 * F64((time.days_between(@today, day) + plus).clamp(0, @days)) / F64(@days)
}

// Mondays, or every few of them, leaving room for the word "Today" and for the last label.
fn Scale.ticks(self) -> List<Date> {
  step = 7 * @days.ceil_div(49)
  var ticks = List<Date>(), ahead = 8 - @today.weekday()
  while ahead * 10 <= @days * 9 {
    if ahead * 8 >= @days and @today.plus_days(ahead) is some(day) { ticks.push(day) }
    ahead += step
  }

  ticks
}

pub view Axis(scale: Scale) {
  <div class="axis" aria-hidden="true">
    <span class="today">"Today"</span>
    for day in scale.ticks() key day.day_number() {
      <span style.left="{scale.percent(day)}%">{words.date(day, scale.today)}</span>
    }
  </div>
}

pub view Track(find: Outlook, scale: Scale) {
  live arrival = words.date(find.arrival, scale.today)

  <div class="track" role="img" aria-label="The machines reach {find.zone} on {@arrival}">
    if find.work is some(work) {
      <span
        class="bar"
        class.late={find.verdict is :too_late}
        style.left="{scale.percent(work.first)}%"
        style.width="{scale.percent(work.last, plus: 1) - scale.percent(work.first)}%"
      ></span>
    }
    <svg class="rest" viewBox="0 0 {scale.days} 1" preserveAspectRatio="none">
      <path d={scale.rest_days.map(day => "M{day} 0h1v1h-1z").join("")}/>
    </svg>
    if scale.percent(find.arrival) < 100.0 {
      <span class="machines" style.left="{scale.percent(find.arrival)}%">
        <span title="Machines arrive {@arrival}"><Icon name={icons.tractor}/></span>
      </span>
    } else {
      <small class="beyond">"{@arrival} →"</small>
    }
  </div>
}

pub view Legend() {
  <ul class="legend">
    <li><span class="swatch in-time"></span>"In time"</li>
    <li><span class="swatch late"></span>"Too late"</li>
    <li><span class="swatch resting"></span>"Crew off"</li>
    <li><span class="swatch dug"></span>"Machines in the zone"</li>
  </ul>
}
