// A scene runs the real server on a simulated network, disk and clock. This file has the scenes
// that cut across the routes, and scenes/ has a file for each subject.
//
// `simulate` runs its scene many times, each with a different fault inside it: a crash, a power
// loss, a full disk or a failed sync, at each write and sync in turn. With `only: []` there are no
// faults, and just the order of the server's tasks changes.
import json
import server/access_test { Customer }
import server/request_search
import server/scenarios { anonymous, as_user, checkpoint, served_routes, wait }
import server/two_worlds
import ./scenes/helpers/requests {
  add, allow_candidates, block, change_password, file_of, leave, log_in, new_script, pin, prune,
  remove, removed_by, sign_up, try_each_choice, unblock, unpin, upload,
}

pub fn with_server(scene: fn()) { scenarios.run(main, scene) }

// The scene starts the server itself.
pub fn with_stopped_server(scene: fn()) { scenarios.run(main, autostart: false, scene) }

// The tests below find each route by themselves. If one can't make a request work, send that route
// one here.
fn set_up_customer(name: Str) -> Customer {
  _ = leave(sign_up(name))
  _ = change_password(sign_up(name), "{name} password", "{name} password")
  (owner, spare) = (log_in(name), log_in(name))
  group = "{name}-web"
  id = upload(owner, group, "title {name}'s kernel\n{file_of("6.1")}").text_at("id")
  _ = allow_candidates(owner, group, false)
  _ = pin(owner, group, id)
  _ = unpin(owner, group)
  _ = add(owner, group, ["6.2-{name}", "6.3-{name}"])
  _ = block(owner, group, "6.2-{name}")
  _ = unblock(owner, group, "6.2-{name}")
  _ = block(owner, group, "6.2-{name}")
  _ = add(owner, group, ["5.9-{name}"])
  _ = prune(owner, group, 3)
  _ = remove(owner, group, add(owner, group, ["5.8-{name}"])[0])
  (script, _) = new_script(owner)
  (old_script, old_key_id) = new_script(owner)
  Customer {
    people: [owner, script],
    leavers: [
      (spare, spare.new_request("POST", "/logout", "")),
      (old_script, owner.new_request("DELETE", "/keys/{old_key_id}", "")),
    ],
  }
}

test "each route keeps customers apart" with scenarios {
  set_time_limit(5m)
  access_test.run(with_server, set_up_customer)
}

// This sends thousands of generated requests, and fails if one breaks a rule in state.stet, causes
// a panic or gets a 500.
test "no sequence of requests breaks a rule" (seed: request_search.Seed) with scenarios {
  request_search.run(with_server, seed, set_up_customer)
}

// This runs in two worlds, and Ann uploads in only one. Then Bo and a guest try every route, and
// the test fails if they're sent anything different.
test "nobody else can tell that Ann has an entry" with scenarios {
  set_time_limit(2m)
  two_worlds.run(with_server, worlds => {
    (ann, bo) = (set_up_customer("ann").people[0], set_up_customer("bo").people[0])
    _ = worlds.secretly(
      owner: ann,
      outsiders: [bo, anonymous()],
      () => upload(ann, "bo-web", file_of("7.0")),
    )
  })
}

test "nobody else can tell what Ann has chosen" with scenarios {
  set_time_limit(2m)
  two_worlds.run(with_server, worlds => {
    (ann, bo) = (set_up_customer("ann").people[0], set_up_customer("bo").people[0])
    ids = add(ann, "bo-web", ["6.1", "6.3-bo"])
    _ = worlds.secretly(owner: ann, outsiders: [bo, anonymous()], () => {
      _ = block(ann, "bo-web", "6.3-bo")
      _ = allow_candidates(ann, "bo-web", false)
      pin(ann, "bo-web", ids[0])
    })
  })
}

// A caller can paste a secret anywhere, so nothing may be logged just because it was sent.
test "no route logs a secret, wherever in the request it is" with scenarios {
  with_server(() => {
    since = checkpoint()
    password = "bos-own-password"
    joined = anonymous().post("/join", "name=bo&password={password}", :form)
    bo = as_user("bo").with_login(joined)
    key = bo.post("/keys", "label=build&password={password}", :form).text_at("key")
    secrets = [password, joined.text_at("token"), key]

    for number, secret in secrets {
      for index, (method, pattern) in served_routes() {
        steps = pattern.split('/').map(step => if step.starts_with(":") { secret } else { step })
        path = "{steps.join("/")}?key={secret}"
        body = "name={secret}&label={secret}&password={secret}&new_password={secret}"

        // Each route gets a new member, since some of them end the session or the account.
        for client in [sign_up("ann{number}-{index}"), anonymous()] {
          _ = client.with_header("idempotency-key", secret).call(method, path, body, :form)
        }
      }

      _ = upload(bo, secret, "release {secret}\n{secret}\n{secret}")
      _ = add(bo, secret, ["6.1", "6.2-{secret}"])
      for release in [secret, "6.2-{secret}"] { _ = try_each_choice(bo, secret, secret, release) }
      _ = bo.put("/groups/{secret}/candidates", json.object().put("allowed", secret).finish())
      _ = bo.put("/groups/{secret}/pin", json.object().put(secret, secret).finish())
      _ = bo.post("/groups/{secret}/prune", json.object().put("keep", secret).finish())
      expect removed_by(prune(bo, secret, 1)).size == 1
    }

    wait(5s)
    for secret in secrets { expect since.places_reached(secret) == [] }
  })
}

// After restoring a backup, an operator needs these to repeat the removals.
test "the log has the id of a removed entry and of a revoked key" with scenarios {
  with_server(() => {
    ann = sign_up("ann")
    entry_id = add(ann, "web", ["6.1"])[0]
    (_, key_id) = new_script(ann)
    since = checkpoint()
    expect remove(ann, "web", entry_id).status() == 204
    expect ann.delete("/keys/{key_id}").status() == 204
    wait(5s)
    expect since.was_logged(entry_id) and since.was_logged(key_id)
  })
}
