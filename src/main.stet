// A service that accepts or rejects outsourced data entry by inspecting samples of it. NOTES.md
// lists the rules that must always hold, and README.md says what checks each of them.

import cores
import random
import settings
import system
import server/auth
import server/config
import server/http
import server/members
import server/saved_state
import ./accounts
import ./batches
import ./draw { Draw }
import ./inspections
import ./waiver_routes
import ./main_table
import ./rescues
import ./role { Role }
import ./secrecy
import ./setup
import ./state { database }
import ./suppliers
import ./typists

// Each draw has a seed of its own, fresh from the system. A supplier sees each sample after its
// verdict, so with a seed that's fixed, or made from an id or the time, they could foresee the
// next.
claim before Draw.new(_, _, rng) inside inspections.begin_inspection {
  last Random.bytes(8) returned seed and identical(rng, random.new(seed.load_le64(0)))
}

fn add_routes(edit router: http.Router<Text>) {
  accounts.add_routes(edit router)
  setup.add_routes(edit router)
  batches.add_routes(edit router)
  inspections.add_routes(edit router)
  rescues.add_routes(edit router)
  typists.add_routes(edit router)
  waiver_routes.add_routes(edit router)
  main_table.add_routes(edit router)
  suppliers.add_routes(edit router)
  router.health("/healthz", () => true)
}

fn sign_in(request: http.SignInRequest) -> auth.SignIn<Text> {
  members.identify_caller(request, database.members())
}

pub fn main() {
  system.private_file_modes()  // so that this machine's other users can't read what it saves
  host = settings.host("HOST") else "127.0.0.1"
  port = settings.port("PORT") else 8080
  http_config = http.Config {
    max_body: 65_536,
    logged_params: ["id"],
    staff_role: Role.manager.rank,
  }

  // Check the settings first, since opening the data may upgrade it, and that can't be undone.
  http_config.validate(host)
  with saved_state.Store = database.open() {
    members.add_admin_from_env(
      "MANAGER_NAME",
      "MANAGER_PASSWORD",
      database,
      role.first_manager_rank,
    )
    cores.each(config.core_count(port), _ => {
      http.serve(
        host,
        port,
        http_config,
        sign_in,
        http.coded_errors,
        add_routes,
        store: database.upkeep(),
      )
    })
  }
}
