// Pins, blocks, and whether a candidate may be the default.
import json
import tasks
import server/scenarios { kill, power_loss, start, stored_rows, wait }
import ../main { with_server }
import ./helpers/expectations { expect_chosen, expect_conflict, expect_default }
import ./helpers/host { Stop, stop_server }
import ./helpers/requests {
  add, allow_candidates, block, default_file, download, file_of, leave, listed, new_script, pin,
  remove, shown, sign_up, try_each_choice, unblock, unpin, upload,
}

test "a pinned entry stays stored and stays the default, until the pin is moved or lifted"
    with scenarios {
  stop = each(Stop.all)
  with_server(() => {
    ann = sign_up("ann")
    (script, _) = new_script(ann)
    ids = add(ann, "db", ["6.1", "6.2"])
    pinned = pin(ann, "db", ids[0])
    expect pinned.text_at("pinned") == ids[0]
    expect_chosen(ann, pinned, ids[0])

    newest = add(script, "db", ["6.3"])[0]
    other = upload(script, "db", "release 6.1\nkernel /other\n").text_at("id")
    for is_restarted in [false, true] {
      if is_restarted {
        stop_server(stop)
        start([])
      }

      expect listed(ann, "db", "id") == [newest, ids[1], other, ids[0]]
      expect default_file(script, "db").body == file_of("6.1")
      expect upload(script, "db", file_of("6.1")).status() == 200
      expect_default(script, "db", ids[0])
      expect_conflict(ann, "pinned", () => remove(ann, "db", ids[0]))
    }

    expect_chosen(ann, pin(ann, "db", ids[1]), ids[1])
    expect remove(ann, "db", ids[0]).status() == 204
    for _ in 0..2 {
      lifted = unpin(ann, "db")
      expect lifted.json_at("pinned") == "null"
      expect_chosen(ann, lifted, newest)
    }
  })
}

test "when an entry is pinned and removed at once, just one of the two succeeds" with scenarios {
  with_server(() => {
    ann = sign_up("ann")
    ids = add(ann, "web", ["6.1", "6.2"])
    statuses = simulate(only: [], () => {
      tasks.all(() => pin(ann, "web", ids[0]).status(), () => remove(ann, "web", ids[0]).status())
    })

    expect statuses is (200, 409) | (404, 204)
    expect_default(ann, "web", if statuses.0 == 200 { ids[0] } else { ids[1] })
  })
}

test "whatever fails, an accepted pin is kept along with its entry" with scenarios {
  set_time_limit(5m)
  with_server(() => {
    ann = sign_up("ann")
    ids = add(ann, "web", ["6.1", "6.2"])
    (pinned, _) = simulate(() => (pin(ann, "web", ids[0]), remove(ann, "web", ids[0])))

    power_loss()
    start([])
    is_pinned = shown(ann, "web").contains("\"pinned\":\"{ids[0]}\"")
    if pinned.end is :status(200) { expect is_pinned }
    expect_default(ann, "web", if is_pinned { ids[0] } else { ids[1] })
    if is_pinned { expect default_file(ann, "web").body == file_of("6.1") }
  })
}

test "a block covers its group's entries of that release, and outlasts them" with scenarios {
  with_server(() => {
    ann = sign_up("ann")
    (script, _) = new_script(ann)
    (ci, lab) = (add(ann, "ci", ["6.1", "6.9", "6.10"]), add(ann, "lab", ["6.1", "6.9", "6.10"]))
    expect_chosen(ann, block(ann, "ci", "6.9"), ci[2])
    reply = block(ann, "ci", "6.10")
    expect reply.json_at("blocked") == `["6.10","6.9"]`
    expect_chosen(ann, reply, ci[0])
    expect listed(ann, "ci", "id") == ci.reversed()
    expect listed(ann, "ci", "is_blocked") == ["true", "true", "false"]
    for (id, release) in [(ci[1], "6.9"), (ci[2], "6.10")] {
      expect download(ann, "ci", id).body == file_of(release)
    }

    expect_default(ann, "lab", lab[2])
    expect remove(ann, "ci", ci[2]).status() == 204
    expect_chosen(ann, block(ann, "ci", "6.10"), ci[0])

    _ = add(script, "ci", ["6.10"])
    later = upload(script, "ci", "release 6.10\nkernel /other\n")
    expect later.status() == 201
    expect listed(ann, "ci", "is_blocked") == ["true", "true", "true", "false"]
    expect_default(ann, "ci", ci[0])
    expect block(ann, "ci", "6.010").status() == 404

    expect_chosen(ann, unblock(ann, "ci", "6.10"), later.text_at("id"))
    expect_chosen(ann, block(ann, "ci", "6.10"), ci[0])
    expect_default(ann, "ci", add(script, "ci", ["6.10-1"])[0])
  })
}

test "a blocked release can't come back with a comment or a hidden character" with scenarios {
  with_server(() => {
    ann = sign_up("ann")
    ids = add(ann, "web", ["6.1", "6.2"])
    expect_chosen(ann, block(ann, "web", "6.2"), ids[0])
    for release in [
      "6.2 # rebuilt",
      "6.2#x",
      "6.2 x",
      "6.2é",
      "6.2\tx",
      "6.2\u{a0}",
      "6.2\u{200b}",
    ] {
      reply = upload(ann, "web", "title x\n{file_of(release)}")
      expect reply.status() == 400 and reply.text_at("error") == "bad_release"
      expect (reply.text_at("key"), reply.int_at("line")) == ("release", 2)
      expect reply.text_at("message").contains("from '!' to '~', other than '#'")
    }

    expect upload(ann, "web", "release 6.2 x\n").text_at("error") == "bad_release"
    expect upload(ann, "web", file_of("6.2\u{2028}")).text_at("error") == "not_text"
    expect listed(ann, "web", "id") == ids.reversed()
    expect_default(ann, "web", ids[0])

    _ = add(ann, "web", ["6.2 \t"])
    expect listed(ann, "web", "release") == ["6.2", "6.2", "6.1"]
    expect listed(ann, "web", "is_blocked") == ["true", "true", "false"]
  })
}

test "an account has at most 1,000 blocks, and that refusal comes last" with scenarios {
  set_time_limit(2m)
  with_server(() => {
    (ann, bob) = (sign_up("ann"), sign_up("bob"))
    for group in 0..20 {
      _ = add(ann, "{group}", ["6.1", "6.2"])
      for minor in 0..50 {
        _ = add(ann, "{group}", ["5.{minor}"])
        expect block(ann, "{group}", "5.{minor}").status() == 200
      }
    }

    kill()
    start([])
    expect_conflict(ann, "conflict", () => block(ann, "0", "6.2"))
    expect block(ann, "0", "5.0").status() == 200 and block(ann, "0", "7.0").status() == 404

    only = add(ann, "small", ["6.1"])[0]
    expect_conflict(ann, "no_default", () => block(ann, "small", "6.1"))
    expect_chosen(ann, pin(ann, "small", only), only)
    expect_conflict(ann, "pinned", () => block(ann, "small", "6.1"))

    bobs = add(bob, "0", ["6.1", "6.2"])
    expect_chosen(bob, block(bob, "0", "6.2"), bobs[0])

    // Two requests want the one place that this frees.
    expect unblock(ann, "19", "5.0").status() == 200
    statuses = tasks.map_index(2, group => block(ann, "{group}", "6.2").status())
    expect statuses.sorted() == [200, 409]
  })
}

test "where candidates aren't allowed, the default is the newest release with no mark"
    with scenarios {
  with_server(() => {
    ann = sign_up("ann")
    ids = add(ann, "web", ["6.9.11", "6.9.12", "6.10-rc1"])
    reply = allow_candidates(ann, "web", false)
    expect reply.json_at("candidates") == "false"
    expect_chosen(ann, reply, ids[1])
    expect listed(ann, "web", "release") == ["6.10-rc1", "6.9.12", "6.9.11"]

    candidates = add(ann, "web", ["6.10~RC2", "6.10.0-rc3-amd64"])
    expect_default(ann, "web", ids[1])
    for release in ["6.9.12-rcu", "6.10"] {
      expect_default(ann, "web", add(ann, "web", [release])[0])
    }

    expect_chosen(ann, allow_candidates(ann, "web", true), candidates[1])
  })
}

test "a group can't be left with just candidates that it doesn't allow" with scenarios {
  with_server(() => {
    ann = sign_up("ann")
    candidate = add(ann, "web", ["6.2-rc1"])[0]
    expect_conflict(ann, "no_default", () => allow_candidates(ann, "web", false))

    stable = add(ann, "web", ["6.1"])[0]
    expect_chosen(ann, allow_candidates(ann, "web", false), stable)
    expect_conflict(ann, "no_default", () => remove(ann, "web", stable))
    for id in [candidate, stable] { expect remove(ann, "web", id).status() == 204 }
    expect_default(ann, "web", add(ann, "web", ["6.2-rc1"])[0])
  })
}

test "where the choices meet, the group keeps a default that isn't blocked" with scenarios {
  with_server(() => {
    ann = sign_up("ann")
    ids = add(ann, "edge", ["6.1", "6.2-rc1"])
    expect_chosen(ann, block(ann, "edge", "6.1"), ids[1])
    expect_conflict(ann, "blocked", () => pin(ann, "edge", ids[0]))
    expect_conflict(ann, "no_default", () => block(ann, "edge", "6.2-rc1"))
    expect_conflict(ann, "no_default", () => remove(ann, "edge", ids[1]))
    expect_conflict(ann, "no_default", () => allow_candidates(ann, "edge", false))

    expect_chosen(ann, pin(ann, "edge", ids[1]), ids[1])
    expect_chosen(ann, allow_candidates(ann, "edge", false), ids[1])
    expect_conflict(ann, "pinned", () => block(ann, "edge", "6.2-rc1"))
    expect_conflict(ann, "no_default", () => unpin(ann, "edge"))

    expect_chosen(ann, unblock(ann, "edge", "6.1"), ids[1])
    expect_chosen(ann, unpin(ann, "edge"), ids[0])
  })
}

test "of two changes at once that would together leave no default, only one succeeds"
    with scenarios {
  other = each(0..3)
  with_server(() => {
    ann = sign_up("ann")
    ids = add(ann, "web", ["6.1", "6.2-rc1"])
    statuses = simulate(
      only: [],
      () => tasks.all(
        () => block(ann, "web", "6.1").status(),
        () => match other {
          0 => block(ann, "web", "6.2-rc1").status()
          1 => allow_candidates(ann, "web", false).status()
          else => remove(ann, "web", ids[1]).status()
        },
      ),
    )

    expect statuses is (200, 409) | (409, 200 | 204)
    expect_default(ann, "web", if statuses.0 == 200 { ids[1] } else { ids[0] })
  })
}

test "a group's choices go with its last entry, or with its account" with scenarios {
  with_server(() => {
    ann = sign_up("ann")
    ids = add(ann, "tmp", ["6.1", "6.2"])
    expect_chosen(ann, block(ann, "tmp", "6.2"), ids[0])
    expect_chosen(ann, allow_candidates(ann, "tmp", false), ids[0])
    expect_conflict(ann, "no_default", () => remove(ann, "tmp", ids[0]))
    for id in ids.reversed() { expect remove(ann, "tmp", id).status() == 204 }
    expect ann.get("/groups/tmp/entries").status() == 404
    expect default_file(ann, "tmp").status() == 404

    id = add(ann, "tmp", ["6.2"])[0]
    expect_default(ann, "tmp", id)
    expect shown(ann, "tmp").ends_with(`"pinned":null,"blocked":[],"candidates":true}`)

    expect_chosen(ann, pin(ann, "tmp", id), id)
    expect leave(ann).status() == 204
    wait(5s)
    expect stored_rows("entries").is_empty() and stored_rows("choices").is_empty()
  })
}

test "only a session of a group's owner can choose for it" with scenarios {
  with_server(() => {
    (ann, bob) = (sign_up("ann"), sign_up("bob"))
    (script, _) = new_script(ann)
    ids = add(ann, "prod", ["6.1", "6.2"])
    elsewhere = add(ann, "lab", ["6.1"])[0]
    before = ann.get("/groups").body

    removal = remove(script, "prod", ids[0])
    for reply in try_each_choice(script, "prod", ids[0], "6.2") {
      expect (reply.status(), reply.body) == (401, removal.body)
    }

    for reply in try_each_choice(bob, "prod", ids[0], "6.2") { expect reply.status() == 404 }
    expect default_file(bob, "prod").status() == 404

    bobs = add(bob, "prod", ["6.1", "6.2"])
    expect pin(bob, "prod", ids[0]).status() == 404 and pin(ann, "prod", elsewhere).status() == 404
    expect_chosen(bob, pin(bob, "prod", bobs[0]), bobs[0])
    expect_chosen(bob, block(bob, "prod", "6.2"), bobs[0])
    expect_chosen(bob, allow_candidates(bob, "prod", false), bobs[0])
    expect ann.get("/groups").body == before
  })
}

test "a choice whose field is missing or of the wrong type gets 400, before any 404"
    with scenarios {
  with_server(() => {
    ann = sign_up("ann")
    id = add(ann, "prod", ["6.1"])[0]
    before = ann.get("/groups").body
    for (method, path, field, wrong) in [
      ("PUT", "pin", "id", "1"),
      ("POST", "block", "release", "6.1"),
      ("POST", "unblock", "release", `["6.1"]`),
      ("PUT", "candidates", "allowed", `"no"`),
      ("PUT", "candidates", "allowed", `"false"`),
      ("PUT", "candidates", "allowed", "0"),
    ] {
      for body in ["", "\{}", "[]", "\{\"{field}\":null}", "\{\"{field}\":{wrong}}"] {
        for group in ["prod", "nope", "no%20name"] {
          expect ann.call(method, "/groups/{group}/{path}", body).status() == 400
        }
      }
    }

    expect ann.get("/groups").body == before
    with_more = json.object().put("id", id).put("why", "it boots").finish()
    expect_chosen(ann, ann.put("/groups/prod/pin", with_more), id)
  })
}
