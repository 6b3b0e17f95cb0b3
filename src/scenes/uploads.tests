// Which uploads are accepted, and what the others are told.
import runtime
import tasks
import server/scenarios { anonymous, wait }
import ../main { with_server }
import ./helpers/expectations { expect_default }
import ./helpers/host { stored_copies }
import ./helpers/requests { add, download, file_of, file_part, listed, send_form, sign_up, upload }

test "an upload needs a member, a group and one small file" with scenarios {
  with_server(() => {
    ann = sign_up("ann")
    text = file_of("6.1")
    expect upload(ann, "web", text).status() == 201
    expect upload(anonymous(), "web", text).status() == 401
    expect ann.post("/entries", `{}`).status() == 415
    expect send_form(ann, [file_part(text)]).text_at("field") == "group"
    expect send_form(ann, [:field("group", "web"), :field("file", text)]).text_at("field") == "file"

    two_files = send_form(ann, [:field("group", "web"), file_part(text), file_part(text)])
    expect two_files.text_at("error") == "many_files"

    expect upload(ann, "web", text.pad_end(8_192)).status() == 201
    expect upload(ann, "web", text.pad_end(8_193)).status() == 413
  })
}

test "a group's name has to fit in a path" with scenarios {
  with_server(() => {
    ann = sign_up("ann")
    for name in ["", "..", "a/b", "a b", "é", "a".repeat(101)] {
      reply = upload(ann, name, file_of("6.1"))
      expect reply.status() == 400 and reply.text_at("field") == "group"
    }

    for name in ["EU-west_1.db", "a".repeat(100)] {
      expect upload(ann, name, file_of("6.1")).text_at("group") == name
    }
  })
}

test "a refusal names the line" with scenarios {
  with_server(() => {
    ann = sign_up("ann")
    twice = upload(ann, "web", "title A\nrelease 6.1\n\ntitle B\n")
    expect twice.status() == 400 and twice.text_at("error") == "repeated_key"
    expect twice.text_at("message") == "Line 4 gives 'title' again, after line 1."
    expect (twice.text_at("key"), twice.int_at("line"), twice.int_at("first_line"))
      == ("title", 4, 1)

    for text in ["title A\n", ""] {
      missing = upload(ann, "web", text)
      expect missing.status() == 400 and missing.text_at("error") == "no_release"
      expect missing.text_at("message") == "The file has no 'release' line."
    }

    for (line, code) in [
      ("release", "empty_release"),
      ("a=b", "bad_key"),
      ("a \u{1}", "not_text"),
    ] {
      reply = upload(ann, "web", "title A\n{line}")
      expect reply.status() == 400 and reply.text_at("error") == code
      expect reply.int_at("line") == 2 and reply.text_at("message").starts_with("Line 2 ")
    }

    expect ann.get("/groups/web/entries").status() == 404
  })
}

test "a file with no kernel path is refused, and the default stays" with scenarios {
  with_server(() => {
    ann = sign_up("ann")
    expect upload(ann, "web", "release 6.1\nkernel /vmlinuz-6.1\n").status() == 201

    missing = upload(ann, "web", "title New\nrelease 6.2\nlinux /vmlinuz-6.2\n")
    expect missing.status() == 400
    expect missing.body
      == `{"error":"no_kernel","message":"The file has no 'kernel' line.","key":"kernel"}`

    empty = upload(ann, "web", "release 6.3\nkernel\n")
    expect empty.status() == 400 and empty.text_at("error") == "empty_kernel"
    expect (empty.text_at("key"), empty.int_at("line")) == ("kernel", 2)

    expect listed(ann, "web", "release") == ["6.1"] and listed(ann, "web", "is_default") == ["true"]
  })
}

test "a release has to start with a digit" with scenarios {
  with_server(() => {
    ann = sign_up("ann")
    for release in ["v6.2", `"6.2"`, "= 6.2", "\u{a0}", "\u{666}.2"] {
      reply = upload(ann, "web", "# nightly\nrelease {release}\nkernel /k\n")
      expect reply.status() == 400 and reply.text_at("error") == "bad_release"
      expect (reply.text_at("key"), reply.int_at("line")) == ("release", 2)
    }

    for release in ["6.2-v8+", "06.2"] {
      expect upload(ann, "web", "# nightly\nrelease {release}\nkernel /k\n").status() == 201
    }

    expect listed(ann, "web", "release") == ["6.2-v8+", "06.2"]
  })
}

test "distributions' releases are taken, and other values may have any text" with scenarios {
  with_server(() => {
    ann = sign_up("ann")
    _ = add(ann, "lab", ["6.8.5-301.fc40.x86_64", "6.6.20+rpt-rpi-v8", "6.1~rc3", "6.1^git2"])
    expect upload(ann, "web", "title Café # one\n{file_of("6.1")}").status() == 201
    expect listed(ann, "web", "title") == ["Café # one"]
  })
}

test "a line can't be hidden behind U+2028 or U+2029" with scenarios {
  with_server(() => {
    ann = sign_up("ann")
    for (file, line) in [
      ("release 6.1\nkernel /k\ntitle a\u{2028}release 7\n", 3),
      ("# a\u{2029}b\nrelease v6\n", 1),
    ] {
      reply = upload(ann, "web", file)
      expect reply.status() == 400 and reply.text_at("error") == "not_text"
      expect reply.int_at("line") == line
    }

    expect upload(ann, "web", "release 6.1\nkernel /k\ntitle a\u{2027}b\n").status() == 201
  })
}

test "with memory short, a new file gets 507 and isn't kept" with scenarios {
  with_server(() => {
    ann = sign_up("ann")
    ids = add(ann, "web", ["6.1"])

    runtime.simulate_memory_shortage(true)
    reply = upload(ann, "web", file_of("6.2"))
    expect (reply.status(), reply.body)
      == (507, `{"error":"memory","message":"there's no room to save it"}`)
    expect upload(ann, "web", file_of("v6.2")).text_at("error") == "bad_release"
    wait(5s)
    expect listed(ann, "web", "id") == ids and stored_copies().size == 1
    expect_default(ann, "web", ids[0])

    runtime.simulate_memory_shortage(false)
    expect_default(ann, "web", add(ann, "web", ["6.2"])[0])
  })
}

test "a file that's sent twice at once is stored once in each group" with scenarios {
  with_server(() => {
    ann = sign_up("ann")
    replies = simulate(only: [], () => tasks.map_index(2, _ => upload(ann, "web", file_of("6.1"))))
    expect replies.map(reply => reply.status()).sorted() == [200, 201]
    for reply in replies { expect listed(ann, "web", "id") == [reply.text_at("id")] }

    expect upload(ann, "db", file_of("6.1")).status() == 201
    expect upload(sign_up("bo"), "web", file_of("6.1")).status() == 201
  })
}

test "whatever fails, an accepted upload is kept and a retry doesn't store it twice"
    with scenarios {
  set_time_limit(5m)
  with_server(() => {
    ann = sign_up("ann")
    replies = simulate(() => tasks.map_index(3, i => upload(ann, "web", file_of("5.{9 + i}"))))

    // A call that was cut off has no status, so this matches on how it ended.
    kept = listed(ann, "web", "id")
    for reply in replies {
      if reply.end is :status(201) { expect kept.has(reply.text_at("id")) }
    }

    ids = tasks.map_index(3, i => upload(ann, "web", file_of("5.{9 + i}")).text_at("id"))
    expect listed(ann, "web", "id") == ids.reversed()
    for i, id in ids { expect download(ann, "web", id).body == file_of("5.{9 + i}") }
  })
}
