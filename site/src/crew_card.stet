// What the crew is doing now, or should do next.
import icons { Icon }
import ../../src/account { Me }
import ../../src/plan { Plan }
import ./find_parts { VerdictBadge }
import ./words
import ./work_buttons { WorkButtons }

pub view CrewCard(plan: Plan, me: Me) {
  ahead = plan.queue.filter(it => it.work is not none)
  find = (if plan.in_hand is none { ahead.first() } else { plan.in_hand }) else return
  is_free = plan.in_hand is none
  name = words.find_name(find)
  work = words.dates(find.work, plan.today)

  <article class="card stack advice crew">
    <h2>
      <Icon name={icons.pickaxe}/>
      if is_free { "Next for the crew: {name}" } else { "The crew is on {name}" }
    </h2>
    <p class="row">"{find.zone}, {work}" <VerdictBadge find={find}/></p>
    if ahead.get(if is_free { 1 } else { 0 }) is some(next) {
      <p class="muted then">"Then {words.find_name(next)}, in {next.zone}."</p>
    }
    if plan.is_overrunning {
      <p class="warning">
        "It has overrun its estimate, so the plan allows it one more day at a time. "
        <a href="/finds/{find.id}">"Check the estimate"</a>
      </p>
    }
    <footer class="row">
      <WorkButtons key={find.id} find={find} today={plan.today} me={me} is_crew_free={is_free}/>
    </footer>
  </article>
}
