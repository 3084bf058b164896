// The first screen, with the trials that the user has a part in.
import icons { Icon }
import ../../src/listings
import ./how_it_works { HowItWorks }
import ./layout { Shell }
import ./trial_cards { TrialCards }

view KitchenScreen() at "/" in Shell {
  live kitchen = await Server.listings.kitchen()

  <title>"My kitchen"</title>
  <header>
    <hgroup><h1>"My kitchen"</h1><p>"The trials that you're cooking in or writing."</p></hgroup>
    <a class="button primary" href="/new"><Icon name={icons.plus}/>"New trial"</a>
  </header>
  if @kitchen.cooking.is_empty() and @kitchen.writing.is_empty() { <HowItWorks/> }
  <section id="cooking">
    <header><h2>"Cooking"</h2><a href="/open">"Find a trial"</a></header>
    <TrialCards
      notices={@kitchen.cooking}
      empty="Volunteer for a trial, and your recipes will be here."
    />
  </section>
  <section id="writing">
    <h2>"Writing"</h2>
    <TrialCards
      notices={@kitchen.writing}
      empty="Is there a recipe that you keep wondering about? Start a trial of it."
    />
  </section>
}
