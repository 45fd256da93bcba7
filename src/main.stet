// Starts the server, which embeds the built page. Its settings are HOST, PORT, HOSTS, DATA,
// STET_BEHIND_PROXY, ADMIN_EMAIL, ADMIN_PASSWORD and those in mail_settings.stet.

import cores
import settings
import system
import server/backend
import server/built_page
import server/compression
import server/config
import server/earlier_pages
import server/http
import server/members
import server/private_rows
import server/saved_state
import ./access
import ./awards
import ./bidding
import ./drafting
import ./opening
import ./people
import ./routes
import ./running
import ./secrecy  // so that a release proves it
import ./state { database }
import ./tenders

// Only these can look inside a saved bid or a tender's ranges, and the rules return nothing. This
// doesn't cover a copy of either.
claim never uses private_rows.read_as except [
  access.unseal,
  access.ranges_of,
  state.State.rules,
  state.State.invariants,
]

// Only these exports read a bid, and secrecy.stet has a proof for each. A new one needs its own.
claim never uses access.unseal except [
  tenders.list,
  bidding.mine,
  bidding.seal,
  bidding.withdraw,
  opening.standings,
  opening.unit_prices,
  awards.last_prices,
  running.award,
]

// The same goes for a tender's ranges.
claim never uses access.ranges_of except [
  tenders.likely_ranges,
  drafting.job_to_edit,
  drafting.ranges_to_edit,
  drafting.save,
  drafting.save_ranges,
  drafting.start_from,
]

// `State.rules` can't see an account as it was. So only these can disable one or give it a role,
// and each claims to leave the approved builders alone while a tender is taking bids.
claim never uses members.disable except [people.set_disabled]
claim never uses members.set_role except [people.give_role]

// Nothing removes an account that's in use.
claim never uses members.remove_account except [members.withdraw_invitation]

fn main() {
  system.private_file_modes()  // so that this machine's other users can't read what it saves
  host = settings.host("HOST") else "127.0.0.1"
  port = settings.port("PORT") else 8080
  routes.config().validate(host)  // so that a bad setting stops it before it upgrades the data
  var page = built_page.load()
  with saved_state.Store = database.open(state.store_options) {
    // After a deploy, a returning visitor then downloads only what has changed in the scripts.
    earlier_pages.remember(edit page, database.upload_folder().path)
    people.add_first_admin()
    people.approve_earlier_builders()

    // Up to four cores serve requests. They share what's provided above, and each has its own
    // copy of anything that's created inside this call (stet doc SERVICE.cores).
    cores.each(config.core_count(port), _ => {
      http.serve(
        host,
        port,
        routes.config(),
        routes.identify,
        backend.error_response,
        store: database.upkeep(),
        router => {
          routes.add(edit router)

          router.public_page("GET /*", page)
          router.health("/healthz", () => true)
        },
        order: compression.Gzipped(),
      )
    })
  }
}
