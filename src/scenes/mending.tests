// Sending a file again replaces its stored copy, which may be damaged or lost.
import sim
import tasks
import server/scenarios { power_loss, read_file_bytes, send_sigterm, start, wait }
import ../main { with_server }
import ./helpers/host { Damage, stored_copies }
import ./helpers/requests { download, file_of, listed, sign_up, upload }

test "sending a file again mends its damaged or lost copy" with scenarios {
  damage = each(Damage.change_byte(8), Damage.lose)
  with_server(() => {
    ann = sign_up("ann")
    file = "release 7.0\nkernel /a\n"
    id = upload(ann, "db", file).text_at("id")
    bad_copy = stored_copies()[0]
    later_id = upload(ann, "db", "release 7.0\nkernel /b\n").text_at("id")
    listing = ann.get("/groups/db/entries").body

    send_sigterm()
    damage.apply(bad_copy)
    start([])
    expect download(ann, "db", id).status() == 503

    again = upload(ann, "db", file)
    expect (again.status(), again.text_at("id")) == (200, id)
    expect download(ann, "db", id).body == file
    expect stored_copies().size == 2 and not stored_copies().has(bad_copy)

    start([])
    expect download(ann, "db", id).body == file
    expect ann.get("/groups/db/entries").body == listing
    expect listed(ann, "db", "id") == [later_id, id]
  })
}

test "a copy is mended wherever it's damaged, and the listing never changes" with scenarios {
  with_server(() => {
    ann = sign_up("ann")
    file = file_of("6.1")
    id = upload(ann, "web", file).text_at("id")
    listing = ann.get("/groups/web/entries").body
    for at in 0..(read_file_bytes(stored_copies()[0]) else panic("there's no copy")).size {
      for damage in [Damage.change_byte(u8(at)), Damage.cut_short(u8(at))] {
        damage.apply(stored_copies()[0])
        expect upload(ann, "web", file).status() == 200
        expect download(ann, "web", id).body == file
      }
    }

    // This time the copy is sound.
    expect upload(ann, "web", file).status() == 200
    expect stored_copies().size == 1 and ann.get("/groups/web/entries").body == listing
  })
}

test "when several uploads mend a copy at once, each gets the file back" with scenarios {
  with_server(() => {
    ann = sign_up("ann")
    file = file_of("6.1")
    id = upload(ann, "web", file).text_at("id")
    Damage.change_byte(0).apply(stored_copies()[0])
    outcomes = simulate(only: [], () => tasks.map_index(3, _ => {
      (upload(ann, "web", file).status(), download(ann, "web", id).body)
    }))

    for outcome in outcomes { expect outcome == (200, file) }
    wait(5s)
    expect listed(ann, "web", "id") == [id] and stored_copies().size == 1
  })
}

test "whatever fails, a repeated upload loses no file, and gets 200 only if the file is there"
    with scenarios {
  set_time_limit(5m)
  (damage, may_tear) = each<(Damage?, Bool)>((:change_byte(0), true), (:lose, false), (none, true))
  left_out: List<sim.FaultKind> = if may_tear { [] } else { [:torn_power_loss] }
  with_server(() => {
    ann = sign_up("ann")
    file = file_of("6.1")
    id = upload(ann, "web", file).text_at("id")
    listing = ann.get("/groups/web/entries").body
    old_copy = stored_copies()[0]
    if damage is some(it) { it.apply(old_copy) }
    replies = simulate(except: left_out, () => tasks.map_index(2, _ => upload(ann, "web", file)))

    power_loss()
    start([])
    if damage is none { expect download(ann, "web", id).body == file }
    if not replies.any(reply => reply.end is :status(200)) {
      expect upload(ann, "web", file).status() == 200
    }

    wait(5s)
    expect download(ann, "web", id).body == file and not stored_copies().has(old_copy)
    expect ann.get("/groups/web/entries").body == listing

    // A torn power loss can make the library forget an unsaved upload's file, and so keep it.
    if not may_tear { expect stored_copies().size == 1 }
  })
}
