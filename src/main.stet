// Starts the server, which embeds the built page. Its settings are HOST, PORT, HOSTS, DATA,
// STET_BEHIND_PROXY, ADMIN_EMAIL, ADMIN_PASSWORD and those in mail_settings.stet.

import cores
import settings
import system
import server/backend
import server/built_page
import server/compression
import server/config
import server/earlier_pages
import server/http
import server/private_rows
import server/saved_state
import ./access
import ./blindness
import ./invitation_mail
import ./inviting
import ./listings
import ./people
import ./privacy
import ./routes
import ./state { database }
import ./tasting
import ./trial_page
import ./volunteering

// Only these can look inside a cook's saved rows. This doesn't cover a copy of what they return.
claim never uses private_rows.read_as except [
  access.reader_for,
  access.unsealed,
  access.could_volunteer,
  state.State.rules,
]

// Whether a cook could volunteer decides only whether they're mailed, so no reply can depend on it.
claim never uses access.could_volunteer except [invitation_mail.send_queued]

// Invitations are queued only when a writer asks.
claim never uses invitation_mail.queue except [inviting.invite_back]

// Only these can look inside the caller's own pair. Each needs a proof in blindness.stet.
claim never uses access.reader_for except [
  listings.kitchen, listings.open_trials, listings.closed_trials, trial_page.get,
  volunteering.Offer.save, volunteering.leave, tasting.rate,
]

fn main() {
  system.private_file_modes()  // so that this machine's other users can't read what it saves
  host = settings.host("HOST") else "127.0.0.1"
  port = settings.port("PORT") else 8080
  routes.config().validate(host)  // so that a bad setting stops it before it upgrades the data
  var page = built_page.load()
  with saved_state.Store = database.open(state.store_options) {
    // After a deploy, a returning visitor then downloads only what has changed in the scripts.
    earlier_pages.remember(edit page, database.upload_folder().path)
    people.add_first_admin()

    // Up to four cores serve requests. They share what's provided above, and each has its own
    // copy of anything that's created inside this call (stet doc SERVICE.cores).
    cores.each(config.core_count(port), _ => {
      http.serve(
        host,
        port,
        routes.config(),
        routes.identify,
        backend.error_response,
        store: database.upkeep(),
        router => {
          routes.add(edit router)

          router.public_page("GET /*", page)
          router.health("/healthz", () => true)
        },
        order: compression.Gzipped(),
      )
    })
  }
}
