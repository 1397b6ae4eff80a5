// Signs people up and logs them in.
import json { Json }
import server/scenarios { Reply, TestClient, anonymous, as_user }

data Credentials is Json { name: Text, password: Text, join_code: Text? }

// The body of a sign-up or a login. Unless it's given, Mia's password is "mia password".
pub fn credentials(name: Str, password: Text? = none, join_code: Text? = none) -> Text {
  json.encode(Credentials { name, password: password else "{name} password", join_code })
}

pub fn join(name: Str, password: Text? = none, join_code: Text? = none) -> Reply {
  anonymous().post("/join", credentials(name, password, join_code))
}

pub fn log_in(name: Str, password: Text? = none) -> Reply {
  anonymous().post("/login", credentials(name, password))
}

// A client that has the token from a sign-up, a login or a change of password.
pub fn session_of(login: Reply) -> TestClient {
  expect login.status() == 200
  as_user(login.text_at("name")).with_login(login)
}

pub data Person { id: Text, client: TestClient }

pub fn new_person(name: Str) -> Person {
  joined = join(name)
  Person { id: joined.text_at("id"), client: session_of(joined) }
}

pub fn change_password(client: TestClient, from: Str, to: Str) -> Reply {
  client.post("/password", json.object().put("old_password", from).put("new_password", to).finish())
}
