// Checks that the built server keeps its data through a kill, and stops cleanly when it's asked to.
// Loads and the largest sizes are in the Python scripts here and in slow/, which share service.py.
// Tests of behavior, races and failures are in src/, each beside the module that it tests.
//
// stet runs this in an empty folder, with the program's path in PROGRAM, a free port in PORT, and
// its address in URL. For more ports, use the next few.
import exec
import json { Json }
import settings
import unix
import web

data Login is Json { name: Text, password: Text }
data Joined is Json { token: Text }
data Town is Json { name: Text, latitude: F64, longitude: F64 }
data Towns is Json { items: List<Town> }

const chief = Login { name: "chief", password: "a long password" }

// Starts the server, and waits until it says that it's ready.
fn start() -> exec.Child {
  program = settings.program("PROGRAM") else panic("PROGRAM isn't set")
  admin: List<exec.EnvVar> = [
    exec.EnvVar { name: "ADMIN_NAME", value: "chief" },
    exec.EnvVar { name: "ADMIN_PASSWORD", value: "a long password" },
  ]
  options = exec.Start {
    settings: admin,
    output: :pipe,
    error: :inherit,
    overrides: exec.any_environment(),
  }

  :started(server) = exec.start(program, options) else panic("the server didn't start")
  if Exec.stream(server, :output)?.next() is none { panic("the server didn't start") }
  server
}

fn main() {
  url = settings.url("URL") else panic("URL isn't set")
  var api = web.Client { site: web.site(url) }, server = start()
  token = api.post_json<Joined>("/login", json.encode(chief)).token
  api.auth = web.bearer_from_secret(copy token, url)
  town = Town { name: "Norcia", latitude: 42.79, longitude: 13.09 }
  _ = api.request("/towns/norcia", web.Request { method: "PUT", body: :json(json.encode(town)) })

  // The town is really on the disk.
  _ = exec.stop(server, :kill, 0s)
  server = start()
  if api.get_json<Towns>("/towns").items != [town] { panic("the town is lost") }

  // On Windows, :term is a kill.
  stopped = exec.stop(server, :term, 10s)
  if stopped is not :exited(0) and Process.system() is not :windows {
    panic("the server didn't stop cleanly")
  }
}
