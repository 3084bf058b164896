// A grid of trials, each of which is a link.
import ../../src/access { Notice }

pub view TrialCards(notices: List<Notice>) {
  <ul class="trial-cards">
    for notice in notices { <TrialCard notice={notice}/> }
  </ul>
}

view TrialCard(notice: Notice) {
  <li class="card">
    <div>
      <h3><a href="/trials/{notice.id}">{notice.title}</a></h3>
      <small class="muted">"By {notice.writer}"</small>
    </div>
    <p class="changes">
      for i, change in notice.changes key i { <span>{change.name}</span> }
    </p>
  </li>
}
