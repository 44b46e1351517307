// Starts the server, which embeds the built page. Its settings are HOST, PORT, HOSTS, DATA,
// STET_BEHIND_PROXY, ADMIN_EMAIL and ADMIN_PASSWORD.

import calls
import cores
import settings
import system
import server/backend
import server/built_page
import server/compression
import server/config
import server/earlier_pages
import server/http
import server/members
import server/password_reset
import server/private_rows
import server/saved_state
import ./access
import ./buyers
import ./codes
import ./gradings
import ./items
import ./month
import ./people
import ./routes
import ./state { database }

// Only access.contact can look inside a buyer's phone number and notes. Only two exports can ask it
// to, and each is proved to pass its caller's own role.
claim never uses private_rows.read_as except [access.contact]
claim never uses private_rows.Private.read_for_index
claim never uses access.contact except [buyers.one, buyers.change]

// The proofs about roles would mean little if a member could raise their own. Only an export that
// takes `Staff` can get any other permission to change a role.
claim never uses members.allowed_by_app

// A sale is shown with its account's username, so that's never changed or given to someone else.
claim never uses members.set_name
claim never uses members.change_name
claim never uses members.remove_account
claim never uses members.withdraw_invitation
claim never uses members.delete_account

// Each code's maker is saved, so that the code can be ended when they leave.
claim never uses password_reset.invite_by_hand except [codes.hand_out]

// What a member has seen only ever comes from their page (overwrites.stet).
claim never uses calls.Seen.of
claim never uses state.State.regrade except [gradings.record, items.remove, buyers.remove]
claim never uses state.State.choose except [month.choose]

fn main() {
  system.private_file_modes()  // so that this machine's other users can't read what it saves
  host = settings.host("HOST") else "127.0.0.1"
  port = settings.port("PORT") else 8080
  routes.config().validate(host)  // so that a bad setting stops it before it upgrades the data
  var page = built_page.load()
  with saved_state.Store = database.open(state.store_options) {
    // After a deploy, a returning visitor then downloads only what has changed in the scripts.
    earlier_pages.remember(edit page, database.upload_folder().path)
    people.add_first_coordinator()

    // Up to four cores serve requests. They share what's provided above, and each has its own
    // copy of anything that's created inside this call (stet doc SERVICE.cores).
    cores.each(config.core_count(port), _ => {
      http.serve(
        host,
        port,
        routes.config(),
        routes.identify,
        backend.error_response,
        store: database.upkeep(),
        router => {
          routes.add(edit router)

          router.public_page("GET /*", page)
          router.health("/healthz", () => true)
        },
        order: compression.Gzipped(),
      )
    })
  }
}
