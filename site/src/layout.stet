// What the screens share.
import avatar { Avatar }
import drafts
import icons { Icon }
import router
import widgets/dialog
import widgets/toasts
import widgets/tooltips
import ../../src/account
import ./sign_in { SignInAgain }

// Goes around every screen, including the sign-in form.
pub view Layout(children: view()) {
  <title>"Blind Recipe Trials"</title>
  if Server.session_ended { <SignInAgain/> }

  // An invisible screen keeps its typing and its scroll position.
  <div class.signed-out={Server.session_ended}>children()</div>
  <dialog.ConfirmDialog/>
  <toasts.ToastList/>
  <tooltips.Tooltips/>

  // The last title wins, and the screen's may be private.
  if Server.session_ended { <title>"Sign in again"</title> }
}

// Goes around the screens that need an account.
pub view Shell(children: view()) in Layout {
  live name = await Server.account.my_name()

  task live { await Server.follow_changes() }

  <div class="shell">
    <header>
      <a class="brand" href="/"><Icon name={icons.cookie}/>"Blind Recipe Trials"</a>
      <nav>
        <a href="/" aria-current={if is_in("") { "page" }}>
          <Icon name={icons.chef_hat}/>"My kitchen"
        </a>
        <a href="/open" aria-current={if is_in("open") { "page" }}>
          <Icon name={icons.hand}/>"Volunteer"
        </a>
        <a href="/results" aria-current={if is_in("results") { "page" }}>
          <Icon name={icons.scale}/>"Results"
        </a>
      </nav>
      <div class="row">
        <a href="/account" class="account-link" aria-label="Your account" data-tip="Your account">
          <Avatar name={@name}/>
        </a>
        <button
          class="ghost icon"
          aria-label="Sign out"
          data-tip="Sign out"
          on.click={Server.sign_out("/")}
        >
          <Icon name={icons.log_out}/>
        </button>
      </div>
    </header>
    <main class="flow">children() <drafts.UnsavedDrafts/></main>
  </div>
}

fn is_in(section: Str) -> Bool { (router.segments().first() else "") == section }

// An input and its label. If what's typed is refused, Stet puts the reason after the label, inside
// the div.
pub view Field(label: Str, ...input) {<div><label>{label} <input .../></label></div>}

// Goes around the small forms that a visitor can open.
pub view VisitorLayout(children: view()) in Layout { <main class="flow narrow">children()</main> }
