// The button that invites the last round's cooks, and then those that the writer is waiting for.
import avatar { Avatar }
import icons { Icon }
import ../../src/inviting { Invitations }

pub view LastCooksView(id: Text, invitations: Invitations) {
  if invitations is :unavailable { return }

  <div class="stack" id="last-cooks">
    if invitations is :sent(names) {
      <p>
        "The invitations have gone out. "
        if names.is_empty() { "You're waiting for nobody." } else { "You're still waiting for:" }
      </p>
      if not names.is_empty() {
        <ul class="list" id="awaited" tabindex="0" aria-label="Cooks that you're waiting for">
          for i, name in names key i { <li><Avatar name={name}/><div>{name}</div></li> }
        </ul>
        <small class="muted">
          "Some may never come. A cook who can't volunteer isn't mailed, but stays on this list, to keep what they ruled out private."
        </small>
      }
    } else {
      <div class="row">
        <button on.click={await Server.inviting.invite_back(id)}>
          <Icon name={icons.mail}/>"Invite the last round's cooks"
        </button>
      </div>
      <small class="muted">"This mails them a link, and can be done only once."</small>
    }
  </div>
}
