// Signing up, with and without a join code.
import server/scenarios { Reply, anonymous, start }
import /src/main { with_server, with_stopped_server }
import ./helpers/people { credentials, join, log_in, session_of }

const code = "north-bypass-2027"

fn is_wrong_code(reply: Reply) -> Bool {
  reply.status() == 403 and reply.text_at("error") == "wrong_join_code"
}

test "a join code keeps strangers from signing up, and members need none" with scenarios {
  with_server(() => {
    joined = join("mia", join_code: "anything")
    expect joined.status() == 200

    start(["JOIN_CODE={code}"])
    expect session_of(joined).get("/roads").status() == 200
    expect log_in("mia").status() == 200

    expect is_wrong_code(join("zed"))
    expect is_wrong_code(join("zed", join_code: "north-bypass-202"))
    expect is_wrong_code(join("zed", join_code: "North-bypass-2027"))
    expect log_in("zed").status() == 401
    expect is_wrong_code(join("mia"))

    taken = join("mia", join_code: code)
    expect taken.status() == 409 and taken.text_at("error") == "taken"
    zed = join("zed", join_code: code)
    expect zed.status() == 200 and session_of(zed).get("/roads").status() == 200
  })
}

test "a join code of under 16 bytes stops the server before it makes any data" with scenarios {
  short = each("", "123456789012345")
  long_enough = each("1234567890123456", "éééééééé")
  with_stopped_server(() => {
    ended = scenarios.run_command("JOIN_CODE={short}")
    expect ended.exit_code == 2 and ended.stderr.contains("JOIN_CODE: must be at least 16 bytes")
    expect not ended.stderr.contains("12345")
    expect scenarios.main_host().edit_disk(disk => disk.files.is_empty())

    start(["JOIN_CODE={long_enough}"])
    expect join("zed", join_code: long_enough).status() == 200
  })
}

type CodePosition = Int where 0 <= it <= 17

// What's sent is the code with any part of it replaced, so it's often a near miss.
test "just the join code's exact text makes an account" (
  from: CodePosition,
  to: CodePosition,
  inserted: Text,
) with scenarios {
  set_time_limit(120s)
  with_stopped_server(() => {
    start(["JOIN_CODE={code}"])
    sent = code[..from] + inserted + code[to..]
    reply = join("zed", join_code: sent)
    expect if sent == code { reply.status() == 200 } else { is_wrong_code(reply) }
    expect log_in("zed").status() == if sent == code { 200 } else { 401 }
  })
}

test "a join code that isn't plain text is wrong, or is ignored if none is set" with scenarios {
  odd = [`null`, `2027`, `true`, `{}`, `["CODE"]`, `"CODE\u0000"`, `" CODE"`, `"CODE\n"`, `""`]
  is_set = each(false, true)
  with_server(() => {
    if is_set { start(["JOIN_CODE={code}"]) }
    for at, value in odd {
      body = credentials("zed{at}").trim_suffix("}")
        + `,"join_code":`
        + value.replace("CODE", code)
        + "}"
      reply = anonymous().post("/join", body)
      expect if is_set { is_wrong_code(reply) } else { reply.status() == 200 }
    }
  })
}

test "the join code is in no reply, log or file" with scenarios {
  with_stopped_server(() => {
    since = scenarios.checkpoint()
    start(["JOIN_CODE={code}"])
    replies = [
      join("zed", join_code: code),
      anonymous().post("/join", "name=amy&password=amy+password&join_code={code}", :form),
      join("zed", join_code: code),
      join("", join_code: code),
      anonymous().post("/join", `{"join_code":` + code + "}"),
      join("eve", join_code: "{code}!"),
      anonymous().post("/join?join_code={code}", credentials("eve")),
    ]

    expect replies.map(reply => reply.status()) == [200, 200, 409, 400, 400, 403, 403]
    expect not replies.any(reply => reply.contains(code))
    expect since.places_reached(code).is_empty() and scenarios.count_writes_containing(code) == 0
  })
}
