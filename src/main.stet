// A service that accepts or rejects outsourced data entry by inspecting samples of it. NOTES.md
// lists the rules that must always hold, and README.md says what checks each of them.

import cores
import random
import settings
import system
import server/auth
import server/config
import server/http
import server/members
import server/saved_state
import ./draw { Draw }
import ./role { Role }
import ./routes/account_routes
import ./routes/batch_routes
import ./routes/delivery_routes
import ./routes/inspection_routes
import ./routes/main_table_routes
import ./routes/rescue_routes
import ./routes/settings_routes
import ./routes/supplier_routes
import ./routes/typist_routes
import ./routes/waiver_routes
import ./secrecy
import ./state { database }

// Each draw has a seed of its own, fresh from the system. A supplier sees each sample after its
// verdict, so with a seed that's fixed, or made from an id or the time, they could foresee the
// next.
claim before Draw.new(_, _, rng) inside inspection_routes.begin_inspection {
  last Random.bytes(8) returned seed and identical(rng, random.new(seed.load_le64(0)))
}

fn add_routes(edit router: http.Router<Text>) {
  account_routes.add_routes(edit router)
  settings_routes.add_routes(edit router)
  batch_routes.add_routes(edit router)
  delivery_routes.add_routes(edit router)
  inspection_routes.add_routes(edit router)
  rescue_routes.add_routes(edit router)
  typist_routes.add_routes(edit router)
  waiver_routes.add_routes(edit router)
  main_table_routes.add_routes(edit router)
  supplier_routes.add_routes(edit router)
  router.health("/healthz", () => true)
}

fn sign_in(request: http.SignInRequest) -> auth.SignIn<Text> {
  members.identify_caller(request, database.members())
}

pub fn main() {
  system.private_file_modes()  // so that this machine's other users can't read what it saves
  host = settings.host("HOST") else "127.0.0.1"
  port = settings.port("PORT") else 8080
  http_config = http.Config {
    max_body: 65_536,
    logged_params: ["id"],
    staff_role: Role.manager.rank,
  }

  // Check the settings first, since opening the data may upgrade it, and that can't be undone.
  http_config.validate(host)
  with saved_state.Store = database.open() {
    members.add_admin_from_env(
      "MANAGER_NAME",
      "MANAGER_PASSWORD",
      database,
      role.first_manager_rank,
    )
    cores.each(config.core_count(port), _ => {
      http.serve(
        host,
        port,
        http_config,
        sign_in,
        http.coded_errors,
        add_routes,
        store: database.upkeep(),
      )
    })
  }
}
