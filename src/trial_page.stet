// A trial has one address. What it shows depends on who is asking, and on the trial's stage.
import server/backend { User }
import ../share/plan { Plan }
import ./access { Notice }
import ./readiness
import ./state { State }

pub data TrialPage { notice: Notice, content: Content }

pub type Content = | draft(plan: Plan, problems: List<Text>)

export query get(user: User, db: State, id: Text) -> TrialPage {
  plan = access.own_trial(db, user, id).plan
  TrialPage { notice: access.notice(db, user, id), content: :draft(plan, readiness.problems(plan)) }
}
