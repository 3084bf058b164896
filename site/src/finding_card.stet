// One change in full: its wording, each tester's difference, and what they wrote.
import extra/diff_view
import extra/prose_diff
import ../../src/results { Finding, Remark, Share }
import ./effect_table { VerdictBadge, signed }

// The plot runs from `-reach` to `reach`, which is the same for all of a trial's changes.
pub view FindingCard(finding: Finding, round: Int, reach: Int) {
  <article class="card stack" id="change-{finding.id}">
    <div class="row">
      <h3 dir="auto">{finding.name}</h3><VerdictBadge verdict={finding.effect.verdict}/>
    </div>
    <div class="columns">
      <div class="wording">
        for i, rewording in finding.rewordings key i {
          <diff_view.Prose
            before={prose_diff.from_text(rewording.usual)}
            after={prose_diff.from_text(rewording.changed)}
            whole_text
          />
        }
      </div>
      if finding.differences.is_empty() {
        <p class="muted">
          "Nobody rated both batches of a pair that tested this, so it's still an open question."
        </p>
      } else {
        <DotPlot differences={finding.differences} reach={reach}/>
      }
    </div>
    if finding.shares.any(share => share.round < round) {
      <ul class="rounds" aria-label="Round by round">
        for share in finding.shares { <ShareRow share={share}/> }
      </ul>
    }
    if not finding.remarks.is_empty() {
      <ul class="remarks" aria-label="Tasting notes">
        for i, remark in finding.remarks key i {
          <RemarkRow remark={remark} is_earlier={remark.round < round}/>
        }
      </ul>
    }
  </article>
}

view DotPlot(differences: List<Int>, reach: Int) {
  live spoken = differences.map(points => signed("{points}", points)).join(", ")

  <figure>
    <div class="piles" role="img" aria-label="Each tester's difference: {@spoken}">
      for points in -reach..=reach {
        <div class="pile" class.better={points > 0} class.worse={points < 0}>
          <div class="dots">
            for _dot in 0..differences.count(it => it == points) { <span class="dot"></span> }
          </div>
          <small>{signed("{points}", points)}</small>
        </div>
      }
    </div>
    <figcaption class="muted">
      "Each dot is one cook's score with the change, minus their score without it."
    </figcaption>
  </figure>
}

view ShareRow(share: Share) {
  average = share.effect.average else return

  <li>
    <a href="/trials/{share.trial_id}">"Round {share.round}"</a>
    <span class="muted">": {share.effect.testers.with_noun("tester", "testers")}, average "</span>
    <strong>{signed("{average}", average.units)}</strong>
  </li>
}

view RemarkRow(remark: Remark, is_earlier: Bool) {
  <li>
    <span class="badge" class.success={remark.difference > 0} class.danger={remark.difference < 0}>
      {signed("{remark.difference}", remark.difference)}
    </span>
    <div>
      if not remark.on_changed.is_blank() {
        <p><span class="muted">"With it: "</span><bdi>{remark.on_changed}</bdi></p>
      }
      if not remark.on_usual.is_blank() {
        <p><span class="muted">"Without it: "</span><bdi>{remark.on_usual}</bdi></p>
      }
      if is_earlier { <small class="muted">"From round {remark.round}"</small> }
    </div>
  </li>
}
