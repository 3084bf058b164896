// The first screen, with the trials that the user has a part in.
import ../../src/listings
import ./how_it_works { HowItWorks }
import ./layout { Shell }

view KitchenScreen() at "/" in Shell {
  live kitchen = await Server.listings.kitchen()

  <title>"My kitchen"</title>
  <header>
    <hgroup><h1>"My kitchen"</h1><p>"The trials that you're cooking in or writing."</p></hgroup>
  </header>
  if @kitchen.writing.is_empty() { <HowItWorks/> }
  for notice in @kitchen.writing { <p>{notice.title}</p> }
}
