// Everyone's open trials, and everyone's closed ones.
import ../../src/listings
import ./layout { Shell }
import ./trial_cards { TrialCards }

view OpenTrials(cursor: Text = "") at "/open" in Shell {
  live found = await Server.listings.open_trials(cursor)

  <title>"Volunteer"</title>
  <hgroup>
    <h1>"Looking for cooks"</h1>
    <p>"Pick a trial, rule out what you can't make, and bake two batches."</p>
  </hgroup>
  <TrialCards notices={@found.notices} empty="No trial is looking for cooks right now."/>
  if @found.next is some(next) { <a href="/open?cursor={next}">"Older trials"</a> }
}

view ClosedTrials(cursor: Text = "") at "/results" in Shell {
  live found = await Server.listings.closed_trials(cursor)

  <title>"Results"</title>
  <hgroup>
    <h1>"Results"</h1><p>"What helped, what didn't, and the recipes that came of it."</p>
  </hgroup>
  <TrialCards notices={@found.notices} empty="No trial has closed yet."/>
  if @found.next is some(next) { <a href="/results?cursor={next}">"Older trials"</a> }
}
