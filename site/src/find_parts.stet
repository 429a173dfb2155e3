// The pieces that show a find, wherever it's listed.
import icons { Icon }
import time
import ../../share/differences { Difference, Mention }
import ../../share/labels { Kind }
import ../../src/outlook { Outlook }
import ./words

pub view KindIcon(kind: Kind) {
  <span class="kind kind-{kind.name}" role="img" aria-label={kind.label()}>
    match kind {
      :bone => <Icon name={icons.bone}/>
      :skull => <Icon name={icons.skull}/>
      :shell => <Icon name={icons.shell}/>
      :plant => <Icon name={icons.leaf}/>
      :fish => <Icon name={icons.fish}/>
      :insect => <Icon name={icons.bug}/>
      :track => <Icon name={icons.paw_print}/>
      :other => <Icon name={icons.gem}/>
    }
  </span>
}

pub view MustSaveMark() {
  <span class="badge must-save-mark"><Icon name={icons.star}/>"Must-save"</span>
}

pub view FindTitle(find: Outlook) {
  <div class="find-title">
    <KindIcon kind={find.kind}/>
    <div>
      <a class="find-name" href="/finds/{find.id}">{find.name}</a>
      if find.is_listed { " " <MustSaveMark/> }
      <small>
        "{find.zone} · {words.days(find.days)}"
        if find.stage is :started(_) { " · " <strong>"Started"</strong> }
      </small>
    </div>
  </div>
}

// Days to spare are working days. Lateness is in calendar days, as a request for more days is.
pub view VerdictBadge(find: Outlook) {
  match find.verdict {
    :in_time if find.spare_days == 0 => <span class="badge warning verdict">
      "No days to spare"
    </span>
    :in_time => <span class="badge success verdict">"{words.days(find.spare_days)} to spare"</span>
    :too_late => if (find.work else find.missed) is some(work) {
      days_late = time.days_between(find.arrival, work.last) + 1
      <span class="badge danger verdict">"{words.days(days_late)} too late"</span>
    } else {
      <span class="badge danger verdict">"Too late to start"</span>
    }
    :saved => <span class="badge success verdict"><Icon name={icons.check}/>"Saved"</span>
    :lifted_late => <span class="badge verdict">"Lifted late"</span>
    :lost => <span class="badge verdict">"Lost"</span>
  }
}

pub view DifferenceList(difference: Difference) {
  if difference.gained.is_empty() and difference.given_up.is_empty() { return }
  <dl class="difference">
    <Mentions label="Rescues" finds={difference.gained} class="gained"/>
    <Mentions label="Gives up" finds={difference.given_up} class="given-up"/>
  </dl>
}

view Mentions(label: Str, finds: List<Mention>, ...div) {
  if finds.is_empty() { return }
  <div ...>
    <dt>{label}</dt>
    for find in words.listed_first(finds) {
      <dd>
        "{find.name} " <small>"({find.zone})"</small>
        if find.is_listed { " " <MustSaveMark/> }
      </dd>
    }
  </div>
}
