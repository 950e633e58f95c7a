// What the scenes share: a running server, its people, and a batch for them to work on.
import server/scenarios { TestClient, anonymous, as_user }
import ./main

pub fn with_server(scene: fn()) { scenarios.run(main.main, scene) }

pub fn sign_up(name: Str) -> TestClient {
  as_user(name).with_login(anonymous().post("/join", "name={name}&password={name}+password", :form))
}

// These add up to 1250.75.
pub const march = """
  \{"title":"March","payments":[
    \{"payee":"Acme Ltd","account":"GB29NWBK60161331926819","amount":1200.50,"memo":"Invoice 7"},
    \{"payee":"Bolt, Nut & Co","account":"00123456","amount":50.25}]}
  """
