import ./sketch { sketch }

fn desk() -> Device {
  Device { name: "desk", site: web.site("http://desk.example"), timeout: 1s }
}

fn mute_main() -> Write {
  Write {
    if_revision: "old",
    revision: "new",
    fade_ms: 500,
    channels: sketch("!desk/main:-1.5 < stage/mic"),
  }
}

fn state_at(revision: Str) -> web.SendResult {
  web.reply(200, "\{\"revision\":\"{revision}\",\"channels\":\{\"main\":\{\"gain\":-2\}\}\}")
}

test "a write is read back, with the reasons for what was refused" {
  var http = web.FakeHttp {
    replies: [web.reply(200, `{"refused":{"main":"locked"}}`), state_at("new")],
  }

  with Http = edit http {
    written = desk().write(mute_main())
    expect written.state == State { revision: "new", channels: sketch("desk/main:-2") }
    expect written.reasons == Map.of_pairs([("desk/main", "locked")])
  }

  expect http.sent[0].body
    == `{"if_revision":"old","revision":"new","fade_ms":500,"channels":{"main":{"gain":-1.50,"muted":true,"from":{"stage/mic":{"gain":0.00,"muted":false}}}}}`
}

test "a write whose reply is lost isn't sent again" {
  var http = web.FakeHttp { replies: [:timed_out, state_at("new")] }
  with Http = edit http { expect desk().write(mute_main()).state.revision == "new" }
}

test "a write that's lost is sent again" {
  var http = web.FakeHttp {
    replies: [:timed_out, state_at("old"), web.reply(200, `{}`), state_at("new")],
  }

  with Http = edit http { expect desk().write(mute_main()).state.revision == "new" }
}

test "a device that never takes the write is given up" {
  round: List<web.SendResult> = [web.reply(500), state_at("old")]
  var http = web.FakeHttp { replies: round + round + round }
  with Http = edit http {
    expect desk().write(mute_main()) fails NoAnswer { reason: "it answered with status 500" }
  }
}

test "an answer that isn't a state is no answer" {
  body = each("", `{"revision":"a"}`, `{"revision":"a","channels":{"main":{"gain":1e9}}}`)
  var http = web.FakeHttp { replies: List.filled(3, web.reply(200, body)) }
  with Http = edit http {
    expect desk().read() fails e and e.reason.contains("invalid")
  }
}
