// Plays generated stories on the real server, beside a plain model of the spec. The model knows a
// batch only by reading its recipe, as a cook would.
import calls { Edit, Seen }
import server/scenarios { TestClient, kill, start, wait }
import ../share/rating { Rating, Score }
import ./account { joined }
import ./cookies { brown_butter, chill, walnuts }
import ./helpers { batches_of, offer, open_cookies }
import ./main { play }
import ./tasting
import ./volunteering

type Who = bo | cy | di
type Tick = Int where 1 <= it <= 3
type Ticks = List<Tick> where it.size <= 3

type Step = volunteer(Who, Ticks) | rate(Who, Score?, Score?) | leave(Who) | crash
type Story = List<Step> where it.size <= 16

// `batches` are the last that they were dealt, even if they've left.
data Cook {
  client: TestClient,
  ticked: List<Int> = [],
  batches: List<Batch> = [],
  is_cooking: Bool = false,
}

test "the server agrees with a plain model of the cooks" (story: Story) with scenarios {
  set_time_limit(5m)
  tell(story)
}

test "a cook who is dealt again counts once, for their last pair" with scenarios {
  tell([
    :rate(:bo, 9, 1), :rate(:cy, 2, 7), :rate(:di, 4, 5),
    :leave(:bo), :volunteer(:bo, [each(1, 2, 3)]), :rate(:bo, 3, 8),
    :leave(:cy), :crash, :volunteer(:cy, []), :rate(:cy, none, 6),
  ])
}

test "the reply to someone who could volunteer keeps its name" with scenarios {
  play(() => {
    reply = joined("bo").post_call(Server.trial_page.get(open_cookies(joined("ann"))))
    expect reply.contains(`"content":{"invitation":[[],[]]}`)
  })
}

// Every story starts with three cooks, and ends at the deadline.
fn tell(story: [Step]) {
  play(() => {
    ann = joined("ann")
    id = open_cookies(ann, Clock.now() + 10m)
    var cooks = Who.all.map(who => Cook { client: joined(who.name) })
    for edit cook in cooks { cook.volunteer(id, []) }
    for step in story {
      match step {
        :volunteer(who, ticks) => cooks[Int(who)].volunteer(id, ticks)
        :rate(who, first, second) => cooks[Int(who)].rate(id, [first, second])
        :leave(who) => cooks[Int(who)].leave(id)
        :crash => {
          kill()
          start([])
        }
      }

      for cook in cooks { check_own_page(cook, id) }
      check_progress(ann, id, cooks.filter(cook => cook.is_cooking))
    }

    wait(11m)
    check_results(ann, id, cooks.filter(cook => cook.rated() == 2))
  })
}

fn Cook.volunteer(edit self, id: Str, ticks: [Int]) {
  ticked = @ticked + ticks
  if @is_cooking or Set.of(ticked).size == 3 {
    expect offer(@client, id, ticks) fails e and e.kind is :invalid
    return
  }

  offer(@client, id, ticks)
  dealt = batches_of(@client, id)
  expect dealt.size == 2 and dealt.all(batch => batch.rating is none)
  expect not has_any(dealt, ticked) and differing(dealt).size == 1
  if not @batches.is_empty() { expect (dealt != @batches) == has_any(@batches, ticked) }
  self = Cook { client: @client, ticked, batches: dealt, is_cooking: true }
}

fn Cook.rate(edit self, id: Str, scores: [Score?]) {
  for i, given in scores {
    rating = Rating { score: given else continue }
    call = Server.tasting.rate(id, @batches[i].code, Edit.of(@batches[i].rating, rating))
    if @is_cooking {
      expect @client.send(call) == rating
      @batches[i].rating = rating
    } else {
      expect @client.send(call) fails e and e.kind is :forbidden
    }
  }
}

fn Cook.leave(edit self, id: Str) {
  call = Server.volunteering.leave(id, Seen.of(@rated()))
  if not @is_cooking {
    expect @client.send(call) fails e and e.kind is :forbidden
    return
  }

  @client.send(call)
  @is_cooking = false
  for edit batch in @batches { batch.rating = none }
}

fn check_own_page(cook: Cook, id: Str) {
  content = cook.client.send(Server.trial_page.get(id)).content
  if cook.is_cooking {
    expect content == :cooking(cook.batches)
  } else {
    expect content is :volunteering(ruled_out, []) and Set.of(ruled_out) == Set.of(cook.ticked)
  }
}

fn check_progress(writer: TestClient, id: Str, cooks: [Cook]) {
  page = writer.send(Server.trial_page.get(id))
  :running(_, progress) = page.content else panic("it isn't open")
  expect page.notice.cooks == cooks.size and not progress.may_return_to_draft
  expect progress.cooks.map(cook => cook.rated) == cooks.map(cook => cook.rated()).sorted()
  for change in progress.changes {
    testers = cooks.filter(cook => cook.tests(change.id))
    expect change.dealt == testers.size
    expect change.completed == testers.count(cook => cook.rated() == 2)
  }
}

fn check_results(reader: TestClient, id: Str, finishers: [Cook]) {
  :closed(shown) = reader.send(Server.trial_page.get(id)).content else panic("it isn't closed")
  expect shown.findings.size == 3
  for finding in shown.findings {
    gains = finishers.filter(cook => cook.tests(finding.id)).map(cook => cook.gain(finding.id))
    expect finding.effect.testers == gains.size and finding.differences == gains.sorted()
    expect (finding.effect.verdict is :untested) == gains.is_empty()
    expect changes_in(shown.best.recipe.steps).has(finding.id) == (gains.sum() > 0)
  }
}

fn Cook.rated(self) -> Int { @batches.count(batch => batch.rating is not none) }

fn Cook.tests(self, change_id: Int) -> Bool { differing(@batches) == [change_id] }

fn Cook.gain(self, change_id: Int) -> Int {
  @batches.sum(batch => {
    score: Int = batch.rating?.score else panic("the pair isn't complete")
    if changes_in(batch.recipe.steps).has(change_id) { score } else { -score }
  })
}

fn has_any(batches: [Batch], change_ids: [Int]) -> Bool {
  batches.any(batch => changes_in(batch.recipe.steps).any(id => change_ids.has(id)))
}

fn differing(batches: [Batch]) -> List<Int> {
  [brown_butter, chill, walnuts].filter(
    id => has_any(batches[..1], [id]) != has_any(batches[1..], [id])
  )
}

fn changes_in(steps: [Text]) -> List<Int> {
  [(brown_butter, "amber"), (chill, "fridge"), (walnuts, "walnuts")]
    .filter(((_, word)) => steps.any(step => step.contains(word)))
    .map(((id, _)) => id)
}
