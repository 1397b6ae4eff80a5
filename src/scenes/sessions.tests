// Ending a member's sessions, by logging out or by changing their password.
import tasks
import server/scenarios { anonymous, power_loss, start }
import /src/main { with_server }
import ./helpers/people { change_password, join, log_in, new_person, session_of }
import ./helpers/sites { hire, new_site }

test "logging out ends that session and no other, even after a restart" with scenarios {
  with_server(() => {
    team = new_site("mia").path + "/team"
    (first, second) = (session_of(log_in("mia")), session_of(log_in("mia")))
    expect first.post("/logout", "").status() == 204
    expect first.get(team).status() == 401 and second.get(team).status() == 200

    power_loss()
    start([])
    expect first.get(team).status() == 401 and second.get(team).status() == 200
  })
}

test "changing a password shuts out the old one and every earlier token" with scenarios {
  with_server(() => {
    (leaked, fresh) = ("a long password", "another long password")
    joined = join("mia", leaked)
    earlier = [session_of(joined), session_of(log_in("mia", leaked))]
    path = "/roads/" + earlier[0].post("/roads", `{"name":"A1"}`).text_at("id")
    ann = hire(earlier[0], path, "ann", "crew")
    start(["JOIN_CODE=north-bypass-2027"])

    expect change_password(anonymous(), leaked, fresh).status() == 401
    wrong = change_password(earlier[0], "not the password", fresh)
    expect wrong.status() == 403 and wrong.text_at("error") == "bad_password"
    expect change_password(earlier[0], leaked, "short").status() == 400
    expect earlier.all(client => client.get("{path}/team").status() == 200)

    changed = change_password(earlier[0], leaked, fresh)
    mia = session_of(changed)
    expect changed.body.replace(changed.text_at("token"), joined.text_at("token")) == joined.body
    for _ in 0..2 {
      expect earlier.all(client => client.get("{path}/team").status() == 401)
      expect mia.get("/roads").text_at("roads.0.role") == "manager"
      expect mia.get("{path}/team").text_at("team.0.member") == changed.text_at("id")
      expect log_in("mia", leaked).status() == 401 and log_in("mia", fresh).status() == 200
      expect ann.client.get("{path}/team").status() == 200

      power_loss()
      start([])
    }
  })
}

test "a new password is refused just if sign-up refuses it, and a refusal changes nothing"
    with scenarios {
  name = "Élodie-Strauß"
  (password, is_refused) = each(
    ("", true),
    ("k7#qz-w", true),
    ("k7#qz-w2", false),
    ("password", true),
    ("k7#q".repeat(1_024), false),
    ("k7#q".repeat(1_024) + "z", true),
    ("Élodie-Strauß", true),
    ("e\u{301}LODIE-strauß", true),
    (" Élodie-Strauß\u{a0}", true),
    ("ÉLODİE-STRAUSS", true),
    ("Élodıe-Strauß", true),
    ("Elodie-Strauß", false),
    ("Élodie-Strauß\u{0}", false),
  )
  with_server(() => {
    client = session_of(join(name))
    expect change_password(client, "{name} password", password).status()
      == if is_refused { 400 } else { 200 }

    (old_status, new_status) = if is_refused { (200, 401) } else { (401, 200) }
    expect client.get("/roads").status() == old_status
    expect log_in(name, "{name} password").status() == old_status
    expect log_in(name, password).status() == new_status

    // A sign-up gets as far as finding that the name is taken only if its password will do.
    expect join(name, password).status() == if is_refused { 400 } else { 409 }
  })
}

test "changing a password to itself still ends the earlier tokens" with scenarios {
  with_server(() => {
    earlier = new_person("mia").client
    mia = session_of(change_password(earlier, "mia password", "mia password"))
    expect earlier.get("/roads").status() == 401 and mia.get("/roads").status() == 200
  })
}

test "changing a password takes both of them" with scenarios {
  with_server(() => {
    mia = new_person("mia").client
    for body in [`{"new_password":"a long password"}`, `{"old_password":"mia password"}`, `{}`] {
      expect mia.post("/password", body).status() == 400
    }

    expect mia.get("/roads").status() == 200 and log_in("mia", "mia password").status() == 200
  })
}

test "a stolen token can't be used to guess the password quickly" with scenarios {
  with_server(() => {
    thief = new_person("mia").client
    statuses =
      List.filled_by(12, at => change_password(thief, "guess {at}", "thief's own").status())
    expect statuses == List.filled(10, 403) + [429, 429]

    // A right guess is turned away too, until the next one is due.
    expect change_password(thief, "mia password", "thief's own").status() == 429
    scenarios.wait(30s)
    expect change_password(thief, "one more guess", "thief's own").status() == 403
    expect change_password(thief, "and another", "thief's own").status() == 429
    expect log_in("mia", "mia password").status() == 200
  })
}

test "nobody who uses the old password while it's being changed keeps a way in" with scenarios {
  with_server(() => {
    clients = [new_person("mia").client, session_of(log_in("mia", "mia password"))]
    replies = simulate(only: [], () => tasks.map_index(3, i => match i {
      2 => log_in("mia", "mia password")
      else => change_password(clients[i], "mia password", "chosen by {i}")
    }))

    winner = if replies[0].status() == 200 { 0 } else { 1 }
    expect replies[1 - winner].status() is 401 | 403
    expect session_of(replies[winner]).get("/roads").status() == 200
    expect replies[2].status() == 401 or session_of(replies[2]).get("/roads").status() == 401
    expect clients.all(client => client.get("/roads").status() == 401)
    expect log_in("mia", "chosen by {winner}").status() == 200
    expect log_in("mia", "chosen by {1 - winner}").status() == 401
    expect log_in("mia", "mia password").status() == 401
  })
}

test "whatever fails, a password and its tokens end together, and stay ended once acknowledged"
    with scenarios {
  with_server(() => {
    mia = new_person("mia").client
    reply = simulate(() => change_password(mia, "mia password", "a long password"))

    power_loss()
    start([])
    statuses = [
      mia.get("/roads"),
      log_in("mia", "mia password"),
      log_in("mia", "a long password"),
    ].map(each_reply => each_reply.status())
    expect statuses == [401, 401, 200]
      or (statuses == [200, 200, 401] and reply.end is not :status(200))
  })
}
