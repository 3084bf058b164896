// One trial, as the server says that this person may see it.
import ../../share/direction { isolated }
import ../../src/trial_page
import ./barred_view { BarredView }
import ./cooking_view { CookingView }
import ./draft_view { DraftView }
import ./layout { Shell }
import ./results_view { ResultsView }
import ./running_view { RunningView }
import ./trial_cards { RoundBadge, byline }
import ./volunteering_view { VolunteeringView }

view TrialScreen(id: Text) at "/trials/{id}" in Shell {
  live trial = await Server.trial_page.get(id)
  live notice = @trial.notice

  <title>{isolated(@notice.title)}</title>
  <header>
    <div>
      <div class="titled"><h1 dir="auto">{@notice.title}</h1><RoundBadge notice={@notice}/></div>
      <p id="byline" class="muted">{byline(@notice)}</p>
    </div>
  </header>
  if not @notice.introduction.is_blank() {
    <p class="introduction" dir="auto">{@notice.introduction}</p>
  }
  match @trial.content {
    :draft(plan, deadline, problems) => <DraftView
      id={id}
      plan={plan}
      deadline={deadline}
      problems={problems}
    />
    :running(plan, progress) => <RunningView notice={@notice} plan={plan} progress={progress}/>
    :volunteering(ruled_out, tested) => <VolunteeringView
      notice={@notice}
      already_ruled_out={ruled_out}
      already_tested={tested}
    />
    :barred(adopted) => <BarredView adopted={adopted}/>
    :cooking(batches) => <CookingView id={id} batches={batches}/>
    :closed(results) => <ResultsView notice={@notice} results={results}/>
  }
}
