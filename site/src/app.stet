// The page. Each screen is a view with an address, in one of the files that's imported here.
import calls { CallError }
import icons { Icon }
import site
import ./account_screen
import ./browse_screens
import ./editor_screen
import ./how_it_works { HowItWorks }
import ./kitchen_screen
import ./layout { Layout }
import ./new_trial_screen
import ./people_screen
import ./reset_screens
import ./sign_in { SignInForm }
import ./trial_screen

const config = site.Config {}

// This takes a screen's place if there's no such address, or if a query that the screen awaits is
// refused.
view ErrorPage(error: CallError) at else in Layout {
  // If a session has just ended, the layout is already offering a sign-in.
  if error.kind is :signed_out and not Server.session_ended {
    <Welcome/>
  } else {
    <main class="flow narrow">
      <h1>{error.message}</h1>
      <a href="/">"Back to my kitchen"</a>
    </main>
  }
}

view Welcome() {
  <main class="welcome">
    <div class="stack">
      <p class="eyebrow"><Icon name={icons.cookie}/>"Blind Recipe Trials"</p>
      <h1>"Was it really the brown butter?"</h1>
      <HowItWorks/>
    </div>
    <SignInForm/>
  </main>
}
