// Where a short delay would do the most good.
import icons { Icon }
import ../../src/delays { Tip }
import ./words

const max_tips = 4

pub view TipsCard(tips: List<Tip>) {
  <article class="card stack advice">
    <h2><Icon name={icons.hourglass}/>"A delay would save more"</h2>
    <ul class="list tips">
      for tip in tips[..min(tips.size, max_tips)] {
        <li>
          <div><a href="/zones/{tip.zone_id}">"{tip.zone}, {words.days(tip.days)} later"</a></div>
          " "
          <span class="badge success">"+{tip.gain.with_noun("find", "finds")}"</span>
        </li>
      }
    </ul>
    <footer><small class="muted">"Each by itself, on top of the best order."</small></footer>
  </article>
}
