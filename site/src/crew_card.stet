// What the crew is doing now, or should do next.
import icons { Icon }
import ../../src/account { Me }
import ../../src/plan { Plan }
import ./find_parts { VerdictBadge }
import ./held_find { holding }
import ./words
import ./work_buttons { WorkButtons }

pub view CrewCard(plan: Plan, me: Me) {
  live ahead = plan.queue.filter(it => it.work is not none)
  live shown = holding(plan, @ahead.first())

  find = @shown.find else return
  is_free = plan.in_hand is none
  name = words.find_name(find)
  work = if find.work is none { "" } else { ", {words.dates(find.work, plan.today)}" }

  <article class="card stack advice crew">
    <h2>
      <Icon name={icons.pickaxe}/>
      if not is_free {
        "The crew is on {name}"
      } else if @ahead.first()?.id == find.id {
        "Next for the crew: {name}"
      } else {
        "No longer next: {name}"
      }
    </h2>
    <p class="row">"{find.zone}{work}" <VerdictBadge find={find}/></p>
    if @ahead.first_where(it => it.id != find.id) is some(next) {
      <p class="muted then">"Then {words.find_name(next)}, in {next.zone}."</p>
    }
    if plan.is_overrunning {
      <p class="warning">
        "It has overrun its estimate, so the plan allows it one more day at a time. "
        <a href="/finds/{find.id}">"Check the estimate"</a>
      </p>
    }
    <footer class="row">
      <WorkButtons
        key={find.id}
        find={find}
        today={plan.today}
        me={me}
        is_crew_free={is_free}
        on.toggle={@shown.set_form_open(value)}
      />
    </footer>
  </article>
}
