// Publishes restaurant menus whose allergen labels are derived from their recipes.
//
// NOTES.md lists what must never happen. This is what stops it:
// - A label that hides an allergen: the claims in kitchens.stet, which are about truth.stet.
// - A label that stays up once it's false: rechecks.stet, which is part of every start and every
//   change. `State.rules` proves that none is left, and harms.stet what that means for a diner.
// - A swap that stays up once it's rewritten: rewrites.stet finds it, for that same recheck.
// - A substitution that counts past its `until`: routes/current.stet, and endings.stet's claims.
// - A substitution that ends before it: `State.rules`.
// - A recall that's saved for a misspelled ingredient: `State.rules`.
// - A recall that's crowded out by other work: routes/turns.stet, and the limits in `main`.
// - A pulled dish that comes back by itself: `State.rules`.
// - A warning that comes and goes unseen while a dish is pulled: pulls.stet, and `State.rules`.
// - An amendment that puts an unseen label live, or touches another dish: routes/amending.stet.
// - A diner who is shown a pulled dish, or one that fails their filter: the claims in diners.stet.
// - A recipe that contains itself: `State.rules`, and the claims in recipes.stet.
// - A change by someone whose job it isn't: `State.rules`, whichever route tries.
// - A replaced admin who can still sign in: routes/accounts.stet.

import cores
import runtime
import settings
import system
import server/auth
import server/config
import server/http
import server/members
import server/rules
import server/saved_state
import server/slots
import ./rechecks
import ./routes/accounts
import ./routes/amending
import ./routes/branches
import ./routes/buying
import ./routes/current
import ./routes/dining
import ./routes/fryers
import ./routes/labelling
import ./routes/products
import ./routes/publishing
import ./routes/recipes
import ./routes/reviewing
import ./routes/staff
import ./state { admin_role, database }

// One supplier's change can pull every dish at every branch, and refusing it for its size would
// leave false labels up. These have room for that with every quota full (slow/every_branch.sh).
const room_to_pull = http.Options { cpu: 20s, memory: 1 << 30 }
const max_change_bytes = 256 << 20

fn add_routes(edit router: http.Router<Text>) {
  accounts.add_routes(edit router)
  branches.add_routes(edit router)
  staff.add_routes(edit router)
  labelling.add_routes(edit router)
  reviewing.add_routes(edit router)
  dining.add_routes(edit router)
  router.with(room_to_pull, group => {
    products.add_routes(edit group)
    buying.add_routes(edit group)
    recipes.add_routes(edit group)
    fryers.add_routes(edit group)
    publishing.add_routes(edit group)
    amending.add_routes(edit group)
  })

  router.background(() => current.run_job())
  router.health("/healthz", () => true)
}

fn sign_in(request: http.SignInRequest) -> auth.SignIn<Text> {
  members.identify_caller(request, database.members())
}

fn recheck_saved_menus() {
  database.change(rules.no_caller(), (state, tx) => {
    if rechecks.at_start(edit state, tx.now) { tx.allow_when_full() }
  })
}

pub fn main() {
  system.private_file_modes()  // so that this machine's other users can't read what it saves
  host = settings.host("HOST") else "127.0.0.1"
  port = settings.port("PORT") else 8080
  memory = runtime.read(:memory_limit)
  http_config = http.Config {
    max_body: 65_536,

    // The defaults let clients who are slow to send or to read take the memory that a recall needs.
    // A connection can hold 128 KB besides a large body or reply (slow/every_route.py).
    max_connections: memory.map(bytes => bytes / (512 << 10)),
    max_body_memory: memory.map(bytes => bytes / 8),

    max_background_slice: 60s,  // Endings too can pull every dish at every branch.
    staff_role: admin_role,
    logged_params: ["branch", "member", "product", "ingredient", "recipe", "fryer"],
  }

  // Check the settings first, since opening the data may upgrade it, and that can't be undone.
  http_config.validate(host)
  with saved_state.Store = database.open(saved_state.Options { max_change_bytes }),
      slots.Slots = slots.SlotTable.new() {
    accounts.set_up_admin()
    current.catch_up()
    recheck_saved_menus()
    cores.each(config.core_count(port), _ => {
      http.serve(
        host,
        port,
        http_config,
        sign_in,
        http.coded_errors,
        add_routes,
        store: database.upkeep(),
      )
    })
  }
}
