// Who may see and do what. Queries and mutations get their rows from these functions, and don't
// test the user themselves.
import server/backend { User }
import ./state { State }

// What may be said of a trial to anyone who can see it. It has none of the recipe's wording.
pub data Notice { key id: Text, title: Text }

// The user's own trials, newest first.
pub fn written_by(db: State, user: User) -> List<Notice> {
  own = db.trials.all_with_key(it => it.writer, user.id).reversed()
  own.map(row => Notice { id: row.key(), title: row.value().plan.title })
}
