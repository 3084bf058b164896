// How a cook rates a batch.
import calls { Edit }
import server/backend { Tx, User }
import server/private_rows { Private }
import ../share/rating { Rating }
import ./access
import ./dealing { Code }
import ./state { SavedRating, State }

// A first rating is an edit from none. The cook can revise it until the trial closes.
export mutation rate(
  user: User,
  edit db: State,
  edit tx: Tx,
  id: Text,
  code: Code,
  change: Edit<Rating?>,
) -> Rating? {
  spec was = (old db).saved_rating(id, user.id, code)

  // What the cook sent is saved for that batch, and for no other.
  claim if succeeds {
    result == change.over(was)
      and db.saved_rating(id, user.id, code) == result
      and db.ratings.differs_only_at(old db.ratings, (id, user.id, code))
  }

  // A valid rating isn't refused.
  claim if (old db).trials.row(id) is some(trial)
      and trial.is_running(old tx.now)
      and trial.writer_id != user.id
      and (old db).held_pair(id, user.id) is some(pair)
      and (code == pair.usual_code or code == pair.changed_code)
      and change.over(was) returns some(_) {
    succeeds
  }

  entry = access.entry_to_change(db, user, id, tx.now)
  if not entry.pair.codes().has(code) { fail calls.invalid("Batch {code} isn't one of your two.") }
  rating = change.over(access.own_rating(db, user, id, code))
    else fail calls.invalid("Choose a score from 1 to 9.")
  saved = SavedRating { score: rating.score, note: rating.note }
  db.ratings.put((id, user.id, code), Private(user.id, saved))
  rating
}
