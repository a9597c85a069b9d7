// Checks the built server, for what a simulation can't show: real sockets, files and speed. It's
// run in an empty folder, with the program's path in PROGRAM, a free port in PORT, and its address
// in URL.
import exec
import json { Json }
import settings
import unix
import web

data Login is Json { name: Text, password: Text }
data Session is Json { token: Text }
data NewAccount is Json { name: Text, password: Text, role: Text }
data Created is Json { id: Text }

const password = "a long password"

// Starts the server, and waits until it says that it's ready.
fn start() -> exec.Child {
  program = settings.program("PROGRAM") else panic("PROGRAM isn't set")
  options = exec.Start {
    output: :pipe,
    error: :inherit,
    overrides: exec.any_environment(),
    settings: [
      exec.EnvVar { name: "MANAGER_NAME", value: "mia" },
      exec.EnvVar { name: "MANAGER_PASSWORD", value: password },
    ],
  }

  :started(server) = exec.start(program, options) else panic("the server didn't start")
  if Exec.stream(server, :output)?.next() is none { panic("the server didn't start") }
  server
}

fn log_in(name: Str) -> web.Client {
  url = settings.url("URL") else panic("URL isn't set")
  var api = web.Client { site: web.site(url) }
  token = api.post_json<Session>("/login", json.encode(Login { name, password })).token
  api.auth = web.bearer_from_secret(copy token, url)
  api
}

fn hire(manager: web.Client, name: Str, role: Str) -> web.Client {
  _ = manager.post_json<Created>("/accounts", json.encode(NewAccount { name, password, role }))
  log_in(name)
}

fn put(api: web.Client, path: Url, body: Str) {
  _ = api.request(path, web.Request { method: "PUT", body: :bytes("application/json", body) })
}

fn main() {
  server = start()
  manager = log_in("mia")
  put(manager, "/settings/columns", `{"columns":["amount"]}`)
  supplier = hire(manager, "acme", "supplier")
  upload = `{"name":"March","rows":[{"reference":"1","typist":"Tom","values":{"amount":"5"}}]}`
  _ = supplier.post_json<Created>("/batches", upload)

  // On Windows, :term is a kill.
  stopped = exec.stop(server, :term, 10s)
  if stopped is not :exited(0) and Process.system() is not :windows {
    panic("the server didn't stop cleanly")
  }
}
