// Signing up, changing a password and deleting an account.
import tasks
import server/scenarios {
  anonymous, as_user, checkpoint, day, move_clock, power_loss, run_command, served_routes, start,
  stored_rows, wait,
}
import ../main { with_server, with_stopped_server }
import ./helpers/host { Stop, stop_server }
import ./helpers/requests {
  add, change_password, default_file, file_of, leave, listed, log_in, new_script, sign_up,
  try_login, upload,
}

test "when sign-up is closed nobody can join, and members carry on" with scenarios {
  with_server(() => {
    earlier_session = sign_up("ann")
    start(["SIGNUP=closed"])
    for form in ["name=bob&password=bob+password", "name=ann&password=ann+password", ""] {
      reply = anonymous().post("/join", form, :form)
      expect reply.status() == 403 and reply.text_at("error") == "signup_closed"
    }

    expect anonymous().post("/login", "name=bob&password=bob+password", :form).status() == 401
    (script, _) = new_script(log_in("ann"))
    expect upload(script, "web", file_of("6.1")).status() == 201
    expect listed(earlier_session, "web", "release") == ["6.1"]

    start(["SIGNUP=open"])
    expect sign_up("bob").get("/groups").status() == 200
  })
}

test "any other value of SIGNUP stops the server from starting" with scenarios {
  value = each("no", "Closed", "")
  with_stopped_server(() => {
    outcome = run_command("SIGNUP={value}")
    expect outcome.exit_code == 2 and outcome.stderr.contains("SIGNUP")
  })
}

test "a new password ends the old one, and every session and key of that account" with scenarios {
  stop = each(Stop.all)
  with_server(() => {
    since = checkpoint()
    (ann, bob) = (sign_up("ann"), sign_up("bob"))
    (anns, bobs) = ([ann, log_in("ann"), new_script(ann).0], [bob, new_script(bob).0])
    id = add(ann, "web", ["6.1"])[0]

    reply = change_password(ann, "ann password", "a better secret")
    expect reply.status() == 200
    renewed = as_user("ann").with_login(reply)
    for is_restarted in [false, true] {
      if is_restarted {
        stop_server(stop)
        move_clock(-1h)
        start([])
      }

      expect listed(renewed, "web", "id") == [id] and renewed.get("/keys").int_at("keys.size") == 0
      for client in anns { expect client.get("/groups").status() == 401 }
      for client in bobs { expect client.get("/groups").status() == 200 }
      expect try_login("ann", "ann password").status() == 401
      expect try_login("ann", "a better secret").status() == 200
    }

    wait(5s)
    for secret in ["ann password", "a better secret", reply.text_at("token")] {
      expect since.places_reached(secret) == []
    }
  })
}

test "choosing the same password again still ends the sessions and keys" with scenarios {
  with_server(() => {
    ann = sign_up("ann")
    (script, _) = new_script(ann)
    expect change_password(ann, "ann password", "ann password").status() == 200
    for client in [ann, script] { expect client.get("/groups").status() == 401 }
    expect try_login("ann", "ann password").status() == 200
  })
}

test "a refused change of password changes nothing" with scenarios {
  with_server(() => {
    ann = sign_up("ann")
    (other_session, (script, _)) = (log_in("ann"), new_script(ann))

    by_key = change_password(script, "ann password", "a better secret")
    expect (by_key.status(), by_key.body) == (401, script.get("/keys").body)

    // The old password is needed even just after logging in.
    for old_password in ["&password=a+wrong+guess", ""] {
      reply = ann.post("/password", "new_password=a+better+secret{old_password}", :form)
      for_key = ann.post("/keys", "label=build{old_password}", :form)
      expect (reply.status(), reply.body) == (403, for_key.body)
    }

    for weak in ["", "short", "password", "a".repeat(4_097)] {
      reply = change_password(ann, "ann password", weak)
      for_joining = anonymous().post("/join", "name=bob&password={weak}", :form)
      expect (reply.status(), reply.body) == (400, for_joining.body)
    }

    expect ann.post("/password", `{"password":"ann password"}`).status() == 400
    for client in [ann, other_session, script] { expect client.get("/groups").status() == 200 }
    expect try_login("ann", "ann password").status() == 200
  })
}

test "a thief keeps nothing that they get while the password is being changed" with scenarios {
  with_server(() => {
    (ann, thief) = (sign_up("ann"), log_in("ann"))
    (change, login, key) = simulate(
      only: [],
      () => tasks.all(
        () => change_password(ann, "ann password", "a better secret"),
        () => try_login("ann", "ann password"),
        () => thief.post("/keys", "label=stolen&password=ann+password", :form),
      ),
    )

    expect change.status() == 200
      and login.status() is 200 | 401
      and key.status() is 201 | 401 | 403
    if login.status() == 200 {
      expect as_user("thief").with_login(login).get("/groups").status() == 401
    }

    if key.status() == 201 {
      expect as_user("thief").with_login(key, token_at: "key").get("/groups").status() == 401
    }
  })
}

test "of two changes of password at once, only one succeeds" with scenarios {
  with_server(() => {
    sessions = [sign_up("ann"), log_in("ann")]
    replies = simulate(only: [], () => {
      tasks.map_index(2, i => change_password(sessions[i], "ann password", "new secret {i}"))
    })

    expect replies.count(reply => reply.status() == 200) == 1
    for i, reply in replies {
      expect (try_login("ann", "new secret {i}").status() == 200) == (reply.status() == 200)
    }
  })
}

test "an upload is refused if the password is changed while the file is on its way" with scenarios {
  with_server(() => {
    ann = sign_up("ann")
    senders = [log_in("ann"), new_script(ann).0]
    file = file_of("6.1")
    (statuses, change) = tasks.all(
      () => tasks.map_index(2, i => upload(senders[i].with_slow_body(1s), "web", file).status()),
      () => {
        wait(500ms)
        change_password(ann, "ann password", "a better secret")
      },
    )

    expect statuses == [401, 401] and change.status() == 200
    expect stored_rows("entries").is_empty()
  })
}

test "whatever fails, a password changes along with its sessions and keys, or not at all"
    with scenarios {
  set_time_limit(5m)
  with_server(() => {
    ann = sign_up("ann")
    (script, _) = new_script(ann)
    reply = simulate(() => change_password(ann, "ann password", "a better secret"))

    power_loss()
    start([])
    is_changed = try_login("ann", "a better secret").status() == 200
    if reply.end is :status(200) { expect is_changed }
    for earlier in [try_login("ann", "ann password"), ann.get("/groups"), script.get("/groups")] {
      expect earlier.status() == if is_changed { 401 } else { 200 }
    }
  })
}

test "a new or an old session deletes the account with the password, and not without"
    with scenarios {
  age = each(0s, day)
  with_server(() => {
    bob = sign_up("bob")
    (script, _) = new_script(bob)
    _ = add(script, "web", ["6.1"])
    wait(age)
    expect bob.delete("/me").status() == 403
    for body in [`{"password": "not my password"}`, `{}`, ""] {
      reply = bob.call("DELETE", "/me", body)
      expect reply.status() == 403 and reply.text_at("error") == "bad_password"
    }

    for client in [bob, script] { expect default_file(client, "web").body == file_of("6.1") }
    expect leave(bob).status() == 204
    for client in [bob, script] { expect default_file(client, "web").status() == 401 }
  })
}

// A negative age is a clock that was set back after the login.
test "no route deletes an account without its password, however old the session is" with scenarios {
  set_time_limit(2m)
  age = each(-1h, -1s, 0s, 1m, day)
  body = each(
    "",
    `{}`,
    `{"password":null}`,
    `{"password":""}`,
    `{"password":"ann passwor"}`,
    `{"password":"bob password"}`,
  )
  with_server(() => {
    (ann, _) = (sign_up("ann"), sign_up("bob"))
    _ = add(ann, "web", ["6.1"])
    for (method, pattern) in served_routes() {
      thief = log_in("ann")
      move_clock(age)
      reply = thief.call(method, pattern.replace(":", ""), body)
      if pattern == "/me" {
        expect reply.status() == 403 and reply.text_at("error") == "bad_password"
      }

      expect default_file(log_in("ann"), "web").body == file_of("6.1")
    }
  })
}
