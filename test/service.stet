// What the scripts share: starting the built service, and calling it.
import exec
import io
import json
import net
import settings
import system
import web

pub const password = "a long password"

pub fn check(holds: Bool, what: Literal) {
  if not holds { panic("this isn't so: {what}") }
}

// Puts these files where the service will look for its data.
pub fn unpack_data(files: [(Str, [u8])]) {
  io.make_folders("data")
  for (name, bytes) in files { io.save("data/{name}", bytes) }
}

// Starts the service, and waits until it says that it's ready.
pub fn start(bank_url: Url) -> exec.Child {
  program = settings.program("PROGRAM") else panic("PROGRAM isn't set")
  options = exec.Start {
    output: :pipe,
    error: :inherit,
    overrides: exec.any_environment(),
    env: [exec.Variable { name: "BANK_URL", value: Str(bank_url) }],
    settings: [
      exec.EnvVar { name: "ADMIN_NAME", value: "boss" },
      exec.EnvVar { name: "ADMIN_PASSWORD", value: password },
      exec.EnvVar { name: "BANK_TOKEN", value: "token-for-the-bank" },
    ],
  }

  :started(child) = exec.start(program, options) else panic("the service didn't start")
  if Exec.stream(child, :output)?.next() is none { panic("the service didn't start") }
  child
}

pub fn client(url: Url, token: Text) -> web.Client {
  web.Client { site: web.site(url), auth: web.bearer_from_secret(token, url), timeout: 60s }
}

pub fn field(response: web.Response, name: Str) -> Text { response.json().at(name).text() }

pub fn log_in(url: Url, name: Str) -> web.Client {
  login = json.object().put("name", name).put("password", password).finish()
  client(url, field(web.Client { site: web.site(url) }.post("/login", :json(login)), "token"))
}

pub fn hire(url: Url, admin: web.Client, name: Str, duty: Text) -> web.Client {
  person = json.object().put("name", name).put("password", password).put("duties", [duty])
  _ = admin.post("/people", :json(person.finish()))
  log_in(url, name)
}

pub fn service_url() -> Url { settings.url("URL") else panic("URL isn't set") }

pub fn bank_port() -> net.Port {
  net.Port.of((settings.port("PORT") else panic("PORT isn't set")).number() + 1)
    else panic("there's no port after PORT")
}

pub fn url_at(port: net.Port) -> Url {
  settings.parse_url(system.any_setting("http://127.0.0.1:{port.number()}"))
    else panic("that's a URL")
}
