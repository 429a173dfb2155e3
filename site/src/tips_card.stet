// Where a short delay would do the most good.
import icons { Icon }
import ../../src/delays { Tip }
import ./find_parts { DifferenceList }
import ./words

const max_tips = 4

pub view TipsCard(tips: List<Tip>) {
  <article class="card stack advice">
    <h2>
      <Icon name={icons.hourglass}/>
      if tips.any(tip => tip.rescue is not none) {
        "A delay would rescue a must-save find"
      } else {
        "A delay would save more"
      }
    </h2>
    <ul class="list tips">
      for tip in tips[..min(tips.size, max_tips)] {
        <li>
          <div><a href="/zones/{tip.zone_id}">"{tip.zone}, {words.days(tip.days)} later"</a></div>
          " "
          <Total gain={tip.gain}/>
          if tip.rescue is some(rescue) {
            <div class="rescue"><DifferenceList difference={rescue}/></div>
          }
        </li>
      }
    </ul>
    <footer><small class="muted">"Each by itself, on top of the best order."</small></footer>
  </article>
}

view Total(gain: Int) {
  <span class="badge" class.success={gain > 0} class.warning={gain < 0}>
    if gain == 0 {
      "Same total"
    } else {
      "{words.signed(gain)} {if gain.abs() == 1 { "find" } else { "finds" }}"
    }
  </span>
}
