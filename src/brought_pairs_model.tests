// Plays generated families of rounds on the real server, beside a plain model in which each change
// has a list of its pairs, and a new round copies that. Each cook signs their note, with the
// wording that they baked, so the results also show whose pairs were counted and for what.
import calls { Seen }
import server/scenarios { TestClient, checkpoint }
import ../share/plan { Change, ChangeName, Line, Plan, Wording }
import ../share/rating { Note }
import ./account { joined }
import ./drafting
import ./helpers {
  batches_of, batches_with, edit_draft, first_rating, invite, mailed, offer, open_draft,
  progress_of, results_of,
}
import ./main { play }
import ./results { Finding, Results }
import ./running
import ./trial_page
import ./volunteering

// Every round has two changes, whose ids are their places. One that's settled or removed is
// followed by a new one with the same id and wording.
type Place = Int where 0 <= it <= 1
type Who = Int where 0 <= it <= 5
type Gain = Int where -2 <= it <= 4

type Revision = keeps | respaces | rewords | rewords_and_restores | replaces
type Ending = finishes | rates_one | hands_back
data Visit { who: Who, tick: Place?, gain: Gain, ending: Ending }
type Visits = List<Visit> where it.size <= 6

// `back` says which round it's started from, counting from the newest. The writer asks for
// invitations after `invites_after` of the visits.
data Step {
  back: Place = 0,
  revisions: (Revision, Revision) = (:keeps, :keeps),
  visits: Visits,
  invites_after: Who? = 0,
}

type Story = List<Step> where it.size <= 3

data Vote { who: Int, round: Int, trial_id: Text, gain: Int }
data Spice { grams: Int = 1, votes: List<Vote> = [], avoided_by: List<Int> = [], dealt: Int = 0 }

// `barred` are the cooks who ruled out something that has been adopted. `cooks` hold a pair, and
// `last_cooks` did in the round before.
data Round {
  id: Text,
  number: Int,
  spices: List<Spice>,
  barred: List<Int> = [],
  cooks: List<Int> = [],
  last_id: Text = "",
  last_cooks: List<Int> = [],
  has_invited: Bool = false,
}

test "the evidence adds up as it does in a plain model" (first: Step, second: Step, rest: Story)
    with scenarios {
  set_time_limit(5m)
  tell([first, second] + rest)
}

fn all_give(gain: Gain) -> Visits {
  List.filled_by(6, who => Visit { who, tick: none, gain, ending: :finishes })
}

test "six cooks settle two changes in two rounds, unless one is reworded or replaced"
    with scenarios {
  revision = each(Revision.keeps, :respaces, :rewords, :rewords_and_restores, :replaces)
  visits = all_give(each(2, -2))
  tell([
    Step { visits },
    Step { revisions: (revision, :keeps), visits },
    Step { revisions: (revision, :keeps), visits },
    Step { back: 1, visits },
  ])
}

fn tell(story: [Step]) {
  play(() => {
    (ann, cooks) = (joined("ann"), List.filled_by(6, who => joined("cook{who}")))
    var rounds = List<Round>(), shown = List<Results>(), invited = Set<Text>()
    for count, step in story {
      var round = if count == 0 {
        id = ann.send(Server.drafting.start("Buns", "dough", ""))
        Round { id, number: 1, spices: [Spice {}, Spice {}] }
      } else {
        rounds[count - 1 - step.back % count].next(ann)
      }

      round.revise(ann, 0, step.revisions.0)
      round.revise(ann, 1, step.revisions.1)
      open_draft(ann, round.id)
      var visited = Set<Int>()
      for turn in 0..=6 {
        if step.invites_after == turn { round.ask_to_invite(ann, edit invited) }
        visit = step.visits.get(turn) else continue
        if visited.has(visit.who) { continue }
        visited.add(visit.who)
        round.receive(cooks[visit.who], visit)
      }

      round.check_progress(ann)
      round.check_invitations(ann, invited)
      ann.send(Server.running.close(round.id))
      shown.push(results_of(ann, round.id))
      round.check_results(shown[count])
      rounds.push(round)
    }

    expect rounds.map(round => results_of(ann, round.id)) == shown
  })
}

fn Round.next(self, writer: TestClient) -> Round {
  id = writer.send(Server.drafting.start_next_round(@id))
  retried = writer.send(Server.drafting.retried_changes(id)) else never
  var next = Round {
    id,
    number: @number + 1,
    spices: @spices,
    barred: @barred,
    last_id: @id,
    last_cooks: @cooks,
  }

  for place, spice in @spices {
    total = spice.votes.sum(vote => vote.gain)
    is_clear = total * total > 4 * spice.votes.sum(vote => vote.gain * vote.gain)
    pairs = retried.first_where(change => change.change_id == place)?.pairs
    expect pairs == if is_clear { none } else { some(Int(spice.votes.size)) }
    if is_clear and total > 0 { next.barred.extend(spice.avoided_by) }
    next.spices[place] = if is_clear {
      Spice { grams: spice.grams }
    } else {
      Spice { ..spice, dealt: 0 }
    }
  }

  next
}

fn Round.revise(edit self, writer: TestClient, place: Int, revision: Revision) {
  edit spice = @spices[place]
  match revision {
    :keeps | :respaces => {}
    :rewords => spice = Spice { grams: 3 - spice.grams, avoided_by: spice.avoided_by }
    :rewords_and_restores => write(writer, @id, place, wording(place, 9))
    :replaces => {
      edit_draft(writer, @id, plan => remove(edit plan, place))
      spice = Spice { grams: spice.grams }
    }
  }

  text = wording(place, spice.grams)
  write(writer, @id, place, if revision is :respaces { text.replace(" g", "  g") } else { text })
}

fn wording(place: Int, grams: Int) -> Text { "Add {grams} g of spice {place}." }

fn remove(edit plan: Plan, place: Int) {
  plan.changes = plan.changes.filter(change => change.id != place)
  plan.steps = plan.steps.filter(step => step.change_id != place)
}

// This also takes out any line that has been adopted, so that a recipe has each spice at most once.
fn write(writer: TestClient, id: Str, place: Int, text: Str) {
  edit_draft(writer, id, plan => {
    remove(edit plan, place)
    plan.changes.push(Change { id: place, name: ChangeName.of("Spice {place}") else never })
    plan.steps = plan.steps.filter(step => step.change_id is not none)
    changed = Wording.of(text) else never
    plan.steps.push(Line { id: 11 + place, usual: "", change_id: place, changed })
    plan.steps.push(Line { id: 10, usual: "Bake." })
  })
}

fn Round.receive(edit self, cook: TestClient, visit: Visit) {
  ticks: List<Int> = if visit.tick is some(place) { [place] } else { [] }
  if @barred.has(visit.who) {
    expect offer(cook, @id, ticks) fails e and e.kind is :forbidden
    return
  }

  tested = [0, 1].filter(place => @spices[place].votes.any(vote => vote.who == visit.who))
  locked = [0, 1].filter(place => @spices[place].avoided_by.has(visit.who))
  expect cook.send(Server.trial_page.get(@id)).content is :volunteering(ruled_out, marked)
    and (ruled_out.sorted(), marked.sorted()) == (locked, tested)

  left = [0, 1].filter(place => not (tested + locked + ticks).has(place))
  if left.is_empty() {
    expect offer(cook, @id, ticks) fails e and e.message.contains("nothing for you to test")
    return
  }

  offer(cook, @id, ticks)
  for place in ticks { @spices[place].avoided_by.push(visit.who) }
  dealt = left.first_where(place => batches_with("spice {place}", cook, @id) == 1) else never
  expect left.all(place => @load(dealt) <= @load(place))
  @rate(cook, visit, dealt)
}

fn Round.brought(self, place: Int) -> Int { @spices[place].votes.count(it => it.round < @number) }

fn Round.load(self, place: Int) -> Int { @spices[place].dealt + @brought(place) }

fn Round.rate(edit self, cook: TestClient, visit: Visit, place: Int) {
  for batch in batches_of(cook, @id)[..if visit.ending is :rates_one { 1 } else { 2 }] {
    rating = match batch.recipe.steps.first_where(step => step.contains("spice {place}")) {
      some(step) => {
        note = Note.of("{visit.who}: {step.replace("  ", " ")}") else never
        first_rating(@id, batch.code, 5 + visit.gain, note)
      }
      none => first_rating(@id, batch.code, 5)
    }

    _ = cook.send(rating)
  }

  if visit.ending is :hands_back { return cook.send(Server.volunteering.leave(@id, Seen.of(2))) }
  @spices[place].dealt += 1
  @cooks.push(visit.who)
  if visit.ending is :finishes {
    vote = Vote { who: visit.who, round: @number, trial_id: @id, gain: visit.gain }
    @spices[place].votes.push(vote)
  }
}

// `invited` has the ids of the rounds whose cooks have been invited.
fn Round.ask_to_invite(edit self, writer: TestClient, edit invited: Set<Text>) {
  since = checkpoint()
  if @last_cooks.is_empty() or invited.has(@last_id) {
    expect invite(writer, @id) fails e and e.kind is :invalid
    expect mailed(since).is_empty()
    return
  }

  invite(writer, @id)
  invited.add(@last_id)
  @has_invited = true
  able = @absent().filter(who => {
    not @barred.has(who)
      and @spices.any(it => not it.avoided_by.has(who) and it.votes.all(vote => vote.who != who))
  })

  expect mailed(since) == able.map(who => "cook{who}")
}

fn Round.absent(self) -> List<Int> { @last_cooks.filter(who => not @cooks.has(who)).sorted() }

fn Round.check_invitations(self, writer: TestClient, invited: Set<Text>) {
  shown = progress_of(writer, @id).invitations
  if @has_invited {
    expect shown == :sent(@absent().map(who => "cook{who}"))
  } else if @last_cooks.is_empty() or invited.has(@last_id) {
    expect shown is :unavailable
  } else {
    expect shown is :unsent
  }
}

fn Round.check_progress(self, writer: TestClient) {
  page = writer.send(Server.trial_page.get(@id))
  :running(_, progress) = page.content else panic("it isn't open")
  expect page.notice.round == @number
  for change in progress.changes {
    expect change.brought == @brought(change.id) and change.dealt == @spices[change.id].dealt
  }
}

fn Round.check_results(self, results: Results) {
  expect results.finishers == @spices.sum(spice => spice.votes.count(it => it.round == @number))
  for finding in results.findings {
    spice = @spices[finding.id]
    check_no_harm(finding, wording(finding.id, spice.grams))
    expect finding.differences == spice.votes.map(vote => vote.gain).sorted()
    expect results.best.changes.has(finding.name) == (spice.votes.sum(vote => vote.gain) > 0)
    expect finding.remarks.map(it => it.round).sorted() == spice.votes.map(it => it.round)
    expect finding.shares.flat_map(it => List.filled(it.effect.testers, (it.round, it.trial_id)))
      == spice.votes.map(it => (it.round, it.trial_id))
  }
}

// No cook counts twice, and each of them baked the wording that this round has.
fn check_no_harm(finding: Finding, worded: Str) {
  notes = finding.remarks.map(remark => remark.on_changed)
  expect Set.of(notes).size == finding.effect.testers and notes.all(note => note.ends_with(worded))
}
