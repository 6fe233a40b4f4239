// Runs the built server, for the scripts in test/ and slow/.
import exec
import json { Json }
import settings
import web

pub type Server { url: Url, memory: Text?, process: exec.Child }

// `memory` is a limit on the server's, such as "128M".
pub fn Server.start(memory: Text? = none) -> Server {
  url = settings.url("URL") else panic("URL isn't set")
  Server { url, memory, process: launch(memory) }
}

pub fn Server.kill_and_restart(edit self) {
  _ = exec.stop(@process, :kill, 0s)
  @process = launch(@memory)
}

pub fn Server.stop(take self, time_limit: Duration = 10s) {
  if exec.stop(@process, :term, time_limit) is not :exited(0) {
    panic("the server didn't stop cleanly")
  }
}

// A customer has no account.
pub fn Server.customer(self) -> web.Client { web.Client { site: web.site(@url) } }

data Login is Json { token: Text }

// The admin's name is "owner".
pub fn Server.log_in(self, name: Str) -> web.Client {
  var client = @customer()
  body = json.object().put("name", name).put("password", "{name} password").finish()
  client.auth = web.bearer_from_secret(copy client.post_json<Login>("/login", body).token, @url)
  client
}

// Returns once the server says that it's ready.
fn launch(memory: Text?) -> exec.Child {
  program = settings.program("PROGRAM") else panic("PROGRAM isn't set")
  var env: List<exec.Variable> = [
    exec.Variable { name: "ADMIN_NAME", value: "owner" },
    exec.Variable { name: "ADMIN_PASSWORD", value: "owner password" },
  ]
  if memory is some(limit) {
    env.push(exec.Variable { name: "STET_MEMORY", value: limit })
  }

  options = exec.Start { output: :pipe, error: :inherit, env, overrides: exec.any_environment() }
  :started(process) = exec.start(program, options) else panic("the server didn't start")
  if Exec.stream(process, :output)?.next() is none { panic("the server didn't start") }
  process
}
