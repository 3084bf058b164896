// The lists of trials.
import server/backend { User }
import ./access { Notice }
import ./state { State }

pub data Kitchen { writing: List<Notice> }

export query kitchen(user: User, db: State) -> Kitchen {
  Kitchen { writing: access.written_by(db, user) }
}
