// A grid of trials, each of which is a link.
import locale
import ../../src/access { Notice }

pub view TrialCards(notices: List<Notice>, empty: Str) {
  if notices.is_empty() {
    <p class="empty">{empty}</p>
  } else {
    <ul class="trial-cards">
      for notice in notices { <TrialCard notice={notice}/> }
    </ul>
  }
}

view TrialCard(notice: Notice) {
  <li class="card">
    <div>
      <div class="titled">
        <h3 dir="auto"><a href="/trials/{notice.id}">{notice.title}</a></h3>
        <RoundBadge notice={notice}/>
      </div>
      <small class="muted">{byline(notice)}</small>
    </div>
    <p class="changes">
      for i, change in notice.changes key i { <span dir="auto">{change.name}</span> }
    </p>
    <p class="row">
      <Standing notice={notice}/>
      if notice.stage is not :draft {
        <small class="muted end">{notice.cooks.with_noun("cook", "cooks")}</small>
      }
    </p>
  </li>
}

pub view RoundBadge(notice: Notice) {
  if notice.round > 1 { <span class="badge round">"Round {notice.round}"</span> }
}

view Standing(notice: Notice) {
  match (notice.stage, notice.my_part) {
    (:draft, _) => <span class="status">"Draft"</span>
    (:open(_, _), :writer) => <span class="status primary">"Your trial is open"</span>
    (:open(_, _), :onlooker) => <span class="status primary">"Looking for cooks"</span>
    (:open(_, _), :cook(2)) => <span class="status success">"You've rated both"</span>
    (:open(_, _), :cook(rated)) => <span class="status warning">
      "{(2 - rated).with_noun("batch", "batches")} left to rate"
    </span>
    (:closed(_), _) => <span class="status success">"Results are in"</span>
  }
}

pub fn byline(notice: Notice) -> Text {
  timing: Text = match notice.stage {
    :draft | :open(_, none) => ""
    :open(_, some(deadline)) => " · Closes {locale.date_time(deadline)}"
    :closed(at) => " · Closed {locale.moment_date(at)}"
  }

  "By {notice.writer}{timing}"
}
