// A trial has one address. What it shows depends on who is asking, and on the trial's stage.
import server/backend { User }
import ../share/plan { Plan }
import ./access { Batch, Notice }
import ./progress { Progress }
import ./readiness
import ./results { Results }
import ./state { State }

pub data TrialPage { notice: Notice, content: Content }

pub type Content =
  | draft(plan: Plan, problems: List<Text>)
  | running(plan: Plan, progress: Progress)
  | invitation(already_ruled_out: List<Int>)
  | cooking(batches: List<Batch>)
  | closed(results: Results)

export query get(user: User, db: State, id: Text) -> TrialPage {
  notice = access.notice(db, user, id)
  content: Content = match (notice.stage, notice.my_part) {
    (:draft, _) => {
      plan = access.own_draft(db, user, id).plan
      :draft(plan, readiness.problems(plan))
    }
    (:open(_, _), :writer) => :running(access.own_trial(db, user, id).plan, Progress(db, user, id))
    (:open(_, _), :cook(_)) => :cooking(access.own_batches(db, user, id))
    (:open(_, _), :onlooker) => :invitation(access.own_entry(db, user, id)?.pair.ruled_out else [])
    (:closed(_), _) => :closed(Results(db, user, id))
  }

  TrialPage { notice, content }
}
