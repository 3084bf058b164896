// What the server saves. Rows are held in memory, and each change is synced to a log on disk before
// the reply is sent.
part state_lookups
part state_rounds
part state_rules
part state_spec

import server/members
import server/private_rows { Private, Reader }
import server/saved_state
import server/store
import ../share/plan { Plan }
import ../share/rating { Note, Rating, Score }
import ./brought_pairs { CountedRound, Source }
import ./cook_history { CookHistory, PastRound }
import ./dealing { Code, Pair }
import ./evidence { Tasting }
import ./roles { Role }
import ./rules
import ./standing { Standing }
import ./trial { Origin, Trial }

// A form shows the message that follows each `where`.
pub type UserName = Text
  where not it.is_blank() and it.char_count() <= 100, "Enter a name of up to 100 characters."

pub data TrialIndexes {
  writer: store.Index<Text>,
  opened: store.Index<Moment>,
  closed: store.Index<Moment>,
  deadline: store.Due,
}

pub TrialIndexes is store.Indexes<Text, Trial> {
  fn add_keys(edit self, _id: Text, trial: Trial) {
    @writer.add(trial.writer_id)
    match trial.stage {
      :draft => {}
      :open(since, deadline) => {
        @opened.add(since)
        @deadline.add(deadline)
      }
      :closed(at) => @closed.add(at)
    }
  }
}

// A cook's part in a trial. It's kept when they leave, in case they come back.
pub data Entry { pair: Pair, used_codes: List<Code>, has_left: Bool = false }

// The trial's id and the cook's.
pub type EntryKey = (Text, Text)

// These leave out the cooks who have left. `tested` is by trial and change.
pub data EntryIndexes {
  trial: store.Index<Text>,
  cook: store.Index<Text>,
  tested: store.Index<(Text, Int)>,
}

pub EntryIndexes is store.Indexes<(Text, Text), Private<Entry>> {
  fn add_keys(edit self, key: (Text, Text), stored: Private<Entry>) {
    (trial_id, cook_id) = key
    entry = stored.read_for_index(@tested)
    if entry.has_left { return }
    @trial.add(trial_id)
    @cook.add(cook_id)
    @tested.add((trial_id, entry.pair.tested))
  }
}

pub data SavedRating { score: Score, note: Note }

pub type State {
  // By user id. Show these to others, and not email addresses.
  pub names: store.Table<Text, UserName> = store.Table(),
  pub trials: store.Table<Text, Trial, store.InMemory, TrialIndexes> = store.Table(),  // by id

  // By trial and cook, so a cook has one pair in a trial.
  pub entries: store.Table<(Text, Text), Private<Entry>, store.InMemory, EntryIndexes> =
    store.Table(),

  // By trial, cook and batch.
  pub ratings: store.Table<(Text, Text, Int), Private<SavedRating>> = store.Table(),

  // By a closed round's id, the round that its cooks were invited to. That may have been deleted.
  pub invited_to: store.Table<Text, Text> = store.Table(),
}

pub State is store.Tables

pub const database = saved_state.Database<State>.new()

// Users sign in with an email address that they've shown is theirs. Their session is in a cookie.
pub const store_options: saved_state.Options = saved_state.Options {
  members: members.Options {
    token_transport: :cookie,
    names: :confirmed_emails,
    // So that an admin who leaves can be removed by another.
    top_role: Role.admin.rank(),
  },
}
