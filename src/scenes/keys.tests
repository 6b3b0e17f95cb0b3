// What a key may do, and how it ends.
import tasks
import server/scenarios { checkpoint, move_clock, start, wait }
import ../main { with_server }
import ./helpers/host { Stop, copies_on_disk, stop_server }
import ./helpers/requests {
  add, download, file_of, leave, listed, new_script, remove, sign_up, upload,
}

test "a key uploads and reads, and does nothing else" with scenarios {
  with_server(() => {
    ann = sign_up("ann")
    expect ann.post("/keys", "label=build&password=a+wrong+guess", :form).status() == 403

    (script, key_id) = new_script(ann)
    id = add(script, "web", ["6.1"])[0]
    expect listed(ann, "web", "id") == [id] and listed(script, "web", "id") == [id]
    expect script.get("/groups").int_at("groups.size") == 1
    expect download(script, "web", id).body == file_of("6.1")

    expect remove(script, "web", id).status() == 401
    expect script.post("/keys", "label=more&password=ann+password", :form).status() == 401
    expect script.get("/keys").status() == 401 and script.delete("/keys/{key_id}").status() == 401
    expect script.call("DELETE", "/me", `{"password":"ann password"}`).status() == 401
  })
}

test "a revoked key stops working, and its entries and the other keys stay" with scenarios {
  with_server(() => {
    ann = sign_up("ann")
    (revoked, revoked_id) = new_script(ann)
    (kept, kept_id) = new_script(ann)
    expect upload(revoked, "web", file_of("6.1")).status() == 201
    expect sign_up("bo").delete("/keys/{kept_id}").status() == 404
    expect ann.delete("/keys/{revoked_id}").status() == 204

    expect upload(revoked, "web", file_of("6.2")).status() == 401
    expect revoked.get("/groups").status() == 401
    expect listed(kept, "web", "release") == ["6.1"]
    remaining = ann.get("/keys")
    expect remaining.int_at("keys.size") == 1 and remaining.text_at("keys.0.id") == kept_id
  })
}

test "a key stays revoked after a restart, even with the clock set back" with scenarios {
  stop = each(Stop.all)
  with_server(() => {
    ann = sign_up("ann")
    (revoked, revoked_id) = new_script(ann)
    (kept, _) = new_script(ann)
    wait(1m)
    expect ann.delete("/keys/{revoked_id}").status() == 204

    stop_server(stop)
    move_clock(-30s)
    start([])
    expect upload(revoked, "web", file_of("6.1")).status() == 401
    expect upload(kept, "web", file_of("6.1")).status() == 201
  })
}

test "an upload is refused if its key is revoked while the file is on its way" with scenarios {
  // After a longer wait, the library asks for the request again, and it's the retry that gets 401.
  (sending_time, status) = each((1s, 401), (4s, 503))
  with_server(() => {
    ann = sign_up("ann")
    (script, key_id) = new_script(ann)
    statuses = tasks.all(
      () => upload(script.with_slow_body(sending_time), "web", "# slow\n{file_of("6.1")}").status(),
      () => {
        wait(sending_time / 2)
        ann.delete("/keys/{key_id}").status()
      },
    )

    expect statuses == (status, 204)
    expect upload(script, "web", "# slow\n{file_of("6.1")}").status() == 401
    expect listed(ann, "web", "id") == [] and copies_on_disk("slow") == 0
  })
}

test "an account and its key end, even while the key is uploading" with scenarios {
  with_server(() => {
    ann = sign_up("ann")
    (script, _) = new_script(ann)
    statuses = simulate(only: [], () => tasks.map_index(2, i => {
      if i == 0 { leave(ann).status() } else { upload(script, "web", file_of("6.1")).status() }
    }))

    expect statuses[0] == 204 and statuses[1] is 201 | 401 | 403
    expect script.get("/groups").status() == 401
    expect sign_up("ann").get("/groups").int_at("groups.size") == 0
  })
}

test "a key that's sent in place of its id isn't logged" with scenarios {
  with_server(() => {
    ann = sign_up("ann")
    key = ann.post("/keys", "label=build&password=ann+password", :form).text_at("key")
    since = checkpoint()
    expect ann.delete("/keys/{key}").status() == 404
    wait(5s)
    expect since.places_reached(key) == []
  })
}
