// The crew's work from top to bottom, with the chart beside it.
import ../../src/outlook { Outlook }
import ../../src/plan { Plan }
import ./find_parts { FindTitle, VerdictBadge }
import ./timeline { Axis, Legend, Scale, Track }
import ./words

pub view OrderChart(plan: Plan) {
  live scale = Scale(plan.today, plan.queue, plan.rest_days)

  <section class="chart">
    <header><h2>"Order of work"</h2><Legend/></header>
    <div class="heading"><Axis scale={@scale}/></div>
    <ol class="queue">
      for find in plan.queue { <li><WorkRow find={find} scale={@scale}/></li> }
    </ol>
  </section>
}

view WorkRow(find: Outlook, scale: Scale) {
  <div class="work">
    <FindTitle find={find}/>
    <div class="when">
      <VerdictBadge find={find}/>
      <small class="dates">{words.dates(find.work, scale.today)}</small>
    </div>
    <Track find={find} scale={scale}/>
  </div>
}
