// Starts the server, which embeds the built page. Its settings are HOST, PORT, HOSTS, DATA,
// STET_BEHIND_PROXY, ADMIN_EMAIL, ADMIN_PASSWORD and those in mail_settings.stet.

import cores
import settings
import system
import server/backend
import server/built_page
import server/compression
import server/config
import server/earlier_pages
import server/http
import server/members
import server/password_reset
import server/private_rows
import server/saved_state
import ./access
import ./account
import ./logs
import ./orders
import ./people
import ./planks
import ./privacy  // so that its proofs are made
import ./repricing
import ./routes
import ./state { database }
import ./tops

// No other code can look inside a saved price. This doesn't cover a copy of one.
claim never uses private_rows.read_as except [access.price]
claim never uses private_rows.Private.read_for_index

// `==` would test a guess at a saved price, so no other code can wrap one up to compare.
claim never uses private_rows.Private.new except [planks.save]

// Only the exports that privacy.stet has proofs for can read a price, or ask for a phone. Add a new
// one there before you list it here.
claim never uses access.price except [
  logs.list, logs.one, logs.remove, planks.update, planks.withdraw, planks.put_back,
  repricing.preview, repricing.confirm,
  tops.list, tops.compare, tops.choices, tops.for_log,
  orders.list, orders.one, orders.accept, orders.receive, orders.cancel,
]

claim never uses state.State.phone_of except [account.contact_of]

claim never uses account.contact_of except [
  account.my_contact,
  account.update_contact,
  orders.parties,
]

// The shop's replies hold rival sawyers' prices side by side. If one were compressed, its size
// would tell a sawyer who watched the network when a price of theirs matched another's.
claim never uses compression.gzip
claim never uses compression.compress_response

// Joining takes a NewAddress, as inviting does, so no other code may sign someone up.
claim never uses backend.sign_up_with_code except [account.join]

// These keep `not_selling` and the invitations in step with the accounts, so no other code may
// change those.
claim never uses password_reset.invite except [people.Invitation.save]
claim never uses members.set_role except [people.give_role]
claim never uses members.disable except [people.set_disabled]
claim never uses members.enable except [people.set_disabled]

fn main() {
  system.private_file_modes()  // so that this machine's other users can't read what it saves
  host = settings.host("HOST") else "127.0.0.1"
  port = settings.port("PORT") else 8080
  routes.config().validate(host)  // so that a bad setting stops it before it upgrades the data
  var page = built_page.load()
  with saved_state.Store = database.open(state.store_options) {
    // After a deploy, a returning visitor then downloads only what has changed in the scripts.
    earlier_pages.remember(edit page, database.upload_folder().path)
    people.add_first_admin()

    // Up to four cores serve requests. They share what's provided above, and each has its own
    // copy of anything that's created inside this call (stet doc SERVICE.cores).
    cores.each(config.core_count(port), _ => {
      http.serve(
        host,
        port,
        routes.config(),
        routes.identify,
        backend.error_response,
        store: database.upkeep(),
        router => {
          routes.add(edit router)

          router.public_page("GET /*", page)
          router.health("/healthz", () => true)
        },
      )
    })
  }
}
