// The lists of trials.
import server/backend { User }
import ./access { Notice, NoticePage }
import ./state { State }

pub data Kitchen { cooking: List<Notice>, writing: List<Notice> }

export query kitchen(user: User, db: State) -> Kitchen {
  Kitchen { cooking: access.cooked_by(db, user), writing: access.written_by(db, user) }
}

export query open_trials(user: User, db: State, cursor: Text) -> NoticePage {
  access.open_trials(db, user, cursor)
}

export query closed_trials(user: User, db: State, cursor: Text) -> NoticePage {
  access.closed_trials(db, user, cursor)
}
