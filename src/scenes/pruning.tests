// Pruning a group down to its newest entries.
import tasks
import server/scenarios {
  TestClient, anonymous, checkpoint, count_files_containing, kill, power_loss, start, wait,
}
import ../main { with_server }
import ./helpers/expectations {
  download_until_gone, expect_chosen, expect_conflict, expect_default, expect_pruned,
}
import ./helpers/host { stored_copies }
import ./helpers/requests {
  add, allow_candidates, block, download, file_of, listed, new_script, outcome_of, pin, prune,
  remove, removed_by, shown, sign_up, unpin, upload,
}

const five_releases: List<Str> = ["5.10", "6.1", "5.9", "6.1-rc3", "5.4"]

test "a prune keeps the first entries of the listing, and removes the rest" with scenarios {
  with_server(() => {
    ann = sign_up("ann")
    (web, lab) = (add(ann, "web", five_releases), add(ann, "lab", five_releases))
    (before, lab_before) = (ann.get("/groups/web/entries"), ann.get("/groups/lab/entries"))
    since = checkpoint()

    reply = prune(ann, "web", 3)
    expect_pruned(ann, reply, [web[2], web[4]])
    expect reply.int_at("group.entry_count") == 3
    expect reply.text_at("group.default_entry.release") == "6.1"
    wait(5s)
    expect web.map(id => since.was_logged(id)) == [false, false, true, false, true]

    for is_restarted in [false, true] {
      if is_restarted {
        kill()
        start([])
      }

      expect listed(ann, "web", "release") == ["6.1", "6.1-rc3", "5.10"]
      after = ann.get("/groups/web/entries")
      for at in 0..3 {
        expect after.json_at("entries.{at}") == before.json_at("entries.{at}")
      }

      expect ann.get("/groups/lab/entries").body == lab_before.body

      for at, release in five_releases {
        file = download(ann, "web", web[at])
        is_kept = at is 0 | 1 | 3
        expect if is_kept { file.body == file_of(release) } else { file.status() == 404 }
        expect count_files_containing(file_of(release)) == if is_kept { 2 } else { 1 }
        expect download(ann, "lab", lab[at]).body == file_of(release)
      }
    }
  })
}

test "a prune may have nothing to remove, and sets no limit for later uploads" with scenarios {
  with_server(() => {
    ann = sign_up("ann")
    _ = add(ann, "web", five_releases)
    group = prune(ann, "web", 3).json_at("group")
    for body in [`{"keep": 3}`, `{"keep": 3.0}`, `{"keep": 2000, "note": "x"}`] {
      reply = ann.post("/groups/web/prune", body)
      expect_pruned(ann, reply, [])
      expect reply.json_at("group") == group
    }

    _ = add(ann, "web", ["4.19"])
    expect listed(ann, "web", "release") == ["6.1", "6.1-rc3", "5.10", "4.19"]
  })
}

test "a prune counts two files of one release as two" with scenarios {
  with_server(() => {
    ann = sign_up("ann")
    ids = add(ann, "db", ["6.2", "6.1"])
    other = upload(ann, "db", "release 6.1\nkernel /other\n").text_at("id")
    expect_pruned(ann, prune(ann, "db", 2), [ids[1]])

    again = add(ann, "db", ["6.1"])[0]
    expect again != ids[1]
    expect_pruned(ann, prune(ann, "db", 1), [again, other])
    expect listed(ann, "db", "id") == [ids[0]]
  })
}

test "a prune of one release's files keeps the pinned one, until the pin is lifted" with scenarios {
  with_server(() => {
    ann = sign_up("ann")
    ids = ["/a", "/b", "/c"].map(kernel => {
      upload(ann, "twins", "release 6.1\nkernel {kernel}\n").text_at("id")
    })

    expect_chosen(ann, pin(ann, "twins", ids[0]), ids[0])
    expect_pruned(ann, prune(ann, "twins", 1), [ids[1]])
    expect listed(ann, "twins", "kernel") == ["/c", "/a"]
    expect_default(ann, "twins", ids[0])

    expect unpin(ann, "twins").status() == 200
    expect_pruned(ann, prune(ann, "twins", 1), [ids[0]])
    expect_default(ann, "twins", ids[2])
  })
}

test "a blocked entry counts among those that a prune keeps" with scenarios {
  with_server(() => {
    ann = sign_up("ann")
    ids = add(ann, "back", ["6.1", "6.2", "6.3", "6.4"])
    expect_chosen(ann, block(ann, "back", "6.4"), ids[2])
    expect_pruned(ann, prune(ann, "back", 2), [ids[1], ids[0]])
    expect_conflict(ann, "no_default", () => block(ann, "back", "6.3"))
  })
}

test "a block outlasts a prune of its entries" with scenarios {
  with_server(() => {
    ann = sign_up("ann")
    ids = add(ann, "ci", ["6.1", "6.2", "6.3", "6.4"])
    expect_chosen(ann, block(ann, "ci", "6.1"), ids[3])
    reply = prune(ann, "ci", 2)
    expect_pruned(ann, reply, [ids[1], ids[0]])
    expect reply.json_at("group.blocked") == `["6.1"]`
    expect_default(ann, "ci", ids[3])

    _ = add(ann, "ci", ["6.1"])
    expect listed(ann, "ci", "is_blocked") == ["false", "false", "true"]
  })
}

test "a prune keeps a default that's listed after blocked entries and candidates" with scenarios {
  with_server(() => {
    ann = sign_up("ann")
    ci = add(ann, "ci", ["6.1", "6.2", "6.3", "6.4-rc1", "6.4-rc2"])
    expect_chosen(ann, block(ann, "ci", "6.3"), ci[4])
    expect_chosen(ann, allow_candidates(ann, "ci", false), ci[1])
    since = checkpoint()
    expect_pruned(ann, prune(ann, "ci", 1), [ci[3], ci[2], ci[0]])
    expect listed(ann, "ci", "release") == ["6.4-rc2", "6.2"]
    expect shown(ann, "ci").ends_with(`"pinned":null,"blocked":["6.3"],"candidates":false}`)

    wait(5s)
    expect_default(ann, "ci", ci[1])
    expect ci.map(id => since.was_logged(id)) == [true, false, true, true, false]
    expect stored_copies().size == 2
  })
}

test "a prune keeps no extra entry if the default is among the first" with scenarios {
  with_server(() => {
    ann = sign_up("ann")
    ids = add(ann, "db", ["6.1", "6.2", "6.3"])
    expect_chosen(ann, pin(ann, "db", ids[1]), ids[1])
    expect_pruned(ann, prune(ann, "db", 2), [ids[0]])
    expect listed(ann, "db", "release") == ["6.3", "6.2"]
  })
}

test "a prune needs a session, then a number from 1 to 2,000, then a group of one's own"
    with scenarios {
  with_server(() => {
    (ann, bob) = (sign_up("ann"), sign_up("bob"))
    (script, _) = new_script(ann)
    ids = add(ann, "lab", five_releases)
    before = ann.get("/groups/lab/entries").body

    wrong = [
      "0",
      "-1",
      "2001",
      "1.5",
      `"2"`,
      "null",
      "true",
      "[2]",
      "2e0",
      "1e400",
      "18446744073709551617",
    ]
    for body in wrong.map(keep => "\{\"keep\": {keep}}") + ["\{}", "[]", ""] {
      for group in ["lab", "nope", "no%20name"] {
        expect ann.post("/groups/{group}/prune", body).status() == 400
      }
    }

    for group in ["nope", "la", "no%20name"] { expect prune(ann, group, 1).status() == 404 }
    for client in [script, anonymous()] {
      reply = prune(client, "lab", 1)
      expect (reply.status(), reply.body) == (401, remove(client, "lab", ids[0]).body)
    }

    expect prune(bob, "lab", 1).status() == 404
    bobs = add(bob, "lab", ["7.1", "7.2"])
    expect_pruned(bob, prune(bob, "lab", 1), [bobs[0]])
    expect ann.get("/groups/lab/entries").body == before
  })
}

test "whatever fails, a prune happens whole or not at all" with scenarios {
  set_time_limit(5m)
  with_server(() => {
    ann = sign_up("ann")
    releases: List<Str> = ["6.4", "6.3", "6.2", "6.1"]
    ids = add(ann, "web", releases)
    reply = simulate(() => prune(ann, "web", 1))

    power_loss()
    start([])
    wait(5s)
    kept = listed(ann, "web", "id")
    expect kept == ids[..1] or (kept == ids and reply.end is not :status(200))
    expect stored_copies().size == kept.size
    for at, id in kept {
      expect download(ann, "web", id).body == file_of(releases[at])
    }

    expect_pruned(ann, prune(ann, "web", 1), kept[1..])
  })
}

test "two prunes at once remove each entry once, and readers see all of that or none"
    with scenarios {
  with_server(() => {
    ann = sign_up("ann")
    ids = add(ann, "web", ["6.4", "6.3", "6.2", "6.1"])
    (replies, seen, _) = simulate(
      only: [],
      () => tasks.all(
        () => tasks.map_index(2, _ => prune(ann, "web", 1)),
        () => List.filled_by(3, _ => listed(ann, "web", "id")),
        () => download_until_gone(ann, "web", ids[2], file_of("6.2")),
      ),
    )

    for reply in replies { expect reply.status() == 200 }
    expect replies.flat_map(reply => removed_by(reply)) == ids[1..]
    for listing in seen { expect listing == ids or listing == ids[..1] }
  })
}

test "a prune goes by the group as it is when it takes effect" with scenarios {
  other = each(0..4)
  with_server(() => {
    ann = sign_up("ann")
    ids = add(ann, "web", ["6.2", "6.4", "6.6"])
    (pruned, status) = simulate(
      only: [],
      () => tasks.all(
        () => prune(ann, "web", 2),
        () => match other {
          0 => upload(ann, "web", file_of("6.5")).status()
          1 => upload(ann, "web", file_of("6.3")).status()
          2 => remove(ann, "web", ids[2]).status()
          else => pin(ann, "web", ids[0]).status()
        },
      ),
    )

    // In each pair, the prune comes first and then second.
    outcomes: List<(Text, Int, Text)> = match other {
      0 => [("200", 201, "6.6 6.5 6.4"), ("200", 201, "6.6 6.5")]
      1 => [("200", 201, "6.6 6.4 6.3"), ("200", 201, "6.6 6.4")]
      2 => [("200", 204, "6.4"), ("200", 204, "6.4 6.2")]
      else => [("200", 404, "6.6 6.4"), ("200", 200, "6.6 6.4 6.2")]
    }

    expect outcomes.has((outcome_of(pruned), status, listed(ann, "web", "release").join(" ")))
    is_pinned = other == 3 and status == 200
    expect pruned.int_at("group.entry_count") == if is_pinned { 3 } else { 2 }
  })
}

fn nightly_file(minor: Int) -> Text { file_of("6.{minor}").pad_end(8_192) }

// Returns the ids of 6.2000 down to 6.1.
fn fill_nightly(client: TestClient) -> List<Text> {
  ids = tasks.map_index(2_000, max_tasks: 16, at => {
    upload(client, "nightly", nightly_file(at + 1)).text_at("id")
  })

  expect upload(client, "nightly", nightly_file(2_001)).status() == 409
  ids.reversed()
}

fn nightly_size(client: TestClient) -> Int {
  client.get("/groups/nightly/entries").int_at("entries.size")
}

test "a full group is pruned in one step, and has room at once" with scenarios {
  set_time_limit(5m)
  with_server(() => {
    ann = sign_up("ann")
    ids = fill_nightly(ann)
    since = checkpoint()
    (replies, _, _) = tasks.all(
      () => tasks.map_index(2, _ => prune(ann, "nightly", 10)),
      () => loop {
        size = nightly_size(ann)
        if size == 10 { break }
        expect size == 2_000
      },
      () => download_until_gone(ann, "nightly", ids[1_999], nightly_file(1)),
    )

    for reply in replies { expect reply.status() == 200 }
    expect replies.flat_map(reply => removed_by(reply)) == ids[10..]
    expect listed(ann, "nightly", "release") == List.filled_by(10, at => "6.{2_000 - at}")
    expect upload(ann, "nightly", nightly_file(2_001)).status() == 201

    wait(5s)
    expect stored_copies().size == 11
    for at, id in ids { expect since.was_logged(id) == (at >= 10) }
  })
}

test "a full group that's pinned to its oldest entry can be pruned" with scenarios {
  set_time_limit(5m)
  with_server(() => {
    ann = sign_up("ann")
    ids = fill_nightly(ann)
    oldest = ids[1_999]
    expect pin(ann, "nightly", oldest).status() == 200
    expect_pruned(ann, prune(ann, "nightly", 1_999), [])

    reply = prune(ann, "nightly", 10)
    expect_pruned(ann, reply, ids[10..1_999])
    expect reply.int_at("group.entry_count") == 11
    expect reply.text_at("group.pinned") == oldest
      and reply.text_at("group.default_entry.id") == oldest
    expect listed(ann, "nightly", "id") == ids[..10] + [oldest]

    kill()
    start([])
    expect listed(ann, "nightly", "id") == ids[..10] + [oldest]
    expect_pruned(ann, prune(ann, "nightly", 10), [])
    expect upload(ann, "nightly", nightly_file(2_001)).status() == 201
    expect_default(ann, "nightly", oldest)
  })
}

test "a full group has all of its entries or just the newest, if it's killed during a prune"
    with scenarios {
  set_time_limit(5m)
  with_server(() => {
    ann = sign_up("ann")
    ids = fill_nightly(ann)

    // Each kill comes later than the last, until the prune has taken effect.
    var delay = 50us
    while nightly_size(ann) != 10 {
      expect nightly_size(ann) == 2_000 and stored_copies().size == 2_000
      _ = tasks.all(
        () => prune(ann, "nightly", 10),
        () => {
          wait(delay)
          kill()
        },
      )

      start([])
      wait(5s)
      delay = delay * 2
    }

    expect listed(ann, "nightly", "id") == ids[..10] and stored_copies().size == 10
  })
}
