// The list of a group's entries, and the list of groups.
import server/scenarios { day, move_clock, start, wait }
import ../main { with_server }
import ./helpers/host { Stop, stop_server }
import ./helpers/requests { add, file_of, listed, sign_up, upload }

test "a group lists its own entries newest first, and marks the default" with scenarios {
  with_server(() => {
    ann = sign_up("ann")
    _ = add(ann, "web", ["5.10", "6.1", "5.9", "6.1-rc3"])
    _ = add(ann, "web2", ["7.0"])
    _ = add(sign_up("bo"), "web", ["8.0"])
    expect listed(ann, "web", "release") == ["6.1", "6.1-rc3", "5.10", "5.9"]
    expect listed(ann, "web", "is_default") == ["true", "false", "false", "false"]
    expect ann.get("/groups/we/entries").status() == 404

    // This has the same release as the default, and takes its place.
    file = "title Fixed\nrelease 6.1\nkernel /vmlinuz\noptions ro quiet\n"
    id = upload(ann, "web", file).text_at("id")
    expect listed(ann, "web", "release") == ["6.1", "6.1", "6.1-rc3", "5.10", "5.9"]

    reply = ann.get("/groups/web/entries")
    fields = ["id", "title", "kernel", "options", "is_default"]
    first = fields.map(field => reply.text_at("entries.0.{field}"))
    expect first == [id, "Fixed", "/vmlinuz", "ro quiet", "true"]
    expect reply.json_at("entries.1.title") == "null"
  })
}

test "spellings of one candidate are listed by their bytes, after the next candidate"
    with scenarios {
  with_server(() => {
    ann = sign_up("ann")
    _ = add(ann, "marks", [
      "6.1-rc3", "6.1~rc3", "6.1-RC3", "6.1rc3", "6.1.rc3", "6.1_rc3", "6.1-RC4",
    ])
    expect listed(ann, "marks", "release")
      == ["6.1-RC4", "6.1~rc3", "6.1rc3", "6.1_rc3", "6.1.rc3", "6.1-rc3", "6.1-RC3"]
  })
}

test "an empty title is listed as empty, and missing options as null" with scenarios {
  with_server(() => {
    ann = sign_up("ann")
    expect upload(ann, "web", "title\n{file_of("6.1")}").status() == 201
    reply = ann.get("/groups/web/entries")
    expect (reply.json_at("entries.0.title"), reply.json_at("entries.0.options")) == (`""`, "null")
  })
}

test "the groups are listed by name, each with its default" with scenarios {
  with_server(() => {
    ann = sign_up("ann")
    expect ann.get("/groups").json_at("groups") == "[]"
    for (group, release) in [("web", "5.10"), ("db", "6.1-rc3"), ("web", "5.9"), ("db", "6.1")] {
      _ = add(ann, group, [release])
    }

    reply = ann.get("/groups")
    expect reply.int_at("groups.size") == 2
    for index, (name, release) in [("db", "6.1"), ("web", "5.10")] {
      group = "groups.{index}"
      expect reply.text_at("{group}.name") == name and reply.int_at("{group}.entry_count") == 2
      expect reply.text_at("{group}.default_entry.release") == release
      expect reply.json_at("{group}.default_entry")
        == ann.get("/groups/{name}/entries").json_at("entries.0")
    }
  })
}

test "groups' names are case-sensitive, and are listed by their bytes" with scenarios {
  with_server(() => {
    ann = sign_up("ann")
    for group in ["web", "Web", "9", "10", "a..b"] { _ = add(ann, group, ["6.1"]) }

    reply = ann.get("/groups")
    expect reply.int_at("groups.size") == 5
    for at, name in ["10", "9", "Web", "a..b", "web"] {
      expect reply.text_at("groups.{at}.name") == name
      expect reply.int_at("groups.{at}.entry_count") == 1
    }

    refused = upload(ann, ".web", file_of("6.1"))
    expect refused.status() == 400 and refused.text_at("field") == "group"
  })
}

test "the later upload goes first, even after a restart with the clock set back" with scenarios {
  stop = each(Stop.all)
  pause = each(0s, day)  // Within a day, the store rewrites its files.
  with_server(() => {
    ann = sign_up("ann")
    _ = upload(ann, "web", "title first\n{file_of("6.1")}")
    move_clock(-1h)
    _ = upload(ann, "web", "title second\n{file_of("6.1")}")

    wait(pause)
    stop_server(stop)
    move_clock(day * -2)
    start([])
    _ = upload(ann, "web", "title third\n{file_of("6.1")}")
    expect listed(ann, "web", "title") == ["third", "second", "first"]
    expect ann.get("/groups").text_at("groups.0.default_entry.title") == "third"

    // The clock did go back, so by their dates they'd be in the opposite order.
    dates = listed(ann, "web", "uploaded_at")
    expect dates[0] < dates[1] < dates[2]
  })
}
