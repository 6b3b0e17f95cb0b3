// Downloading and removing an entry, and which files are left on the disk.
import tasks
import server/scenarios { anonymous, kill, send_sigterm, start, stored_rows, wait }
import ../main { with_server }
import ./helpers/expectations { download_until_gone }
import ./helpers/host { Damage, copies_on_disk, stored_copies }
import ./helpers/requests {
  add, download, file_of, leave, listed, new_script, remove, sign_up, upload,
}

test "the original file comes back byte for byte, after a crash" with scenarios {
  with_server(() => {
    ann = sign_up("ann")
    file = "\u{feff}# Built on Monday\r\n  release\t6.1 \r\nkernel /k\ninitrd /initrd.img"
    id = upload(ann, "web", file).text_at("id")

    kill()
    start([])
    expect download(ann, "web", id).body == file
    expect download(ann, "db", id).status() == 404
    expect download(sign_up("bo"), "web", id).status() == 404
  })
}

test "an entry can't be removed by way of another group" with scenarios {
  with_server(() => {
    ann = sign_up("ann")
    id = add(ann, "web", ["6.1"])[0]
    _ = add(ann, "Web", ["6.1"])
    expect remove(ann, "Web", id).status() == 404
    for group in ["web", "Web"] { expect listed(ann, group, "release") == ["6.1"] }
  })
}

test "when two requests remove the same entry, only one succeeds" with scenarios {
  with_server(() => {
    ann = sign_up("ann")
    id = add(ann, "web", ["6.1"])[0]
    statuses =
      simulate(only: [], () => { tasks.map_index(2, _ => remove(ann, "web", id).status()) })

    expect statuses.has(204) and statuses.has(404)
  })
}

test "a download that races its entry's removal gets the whole file or 404" with scenarios {
  with_server(() => {
    ann = sign_up("ann")
    file = file_of("6.1")
    id = upload(ann, "web", file).text_at("id")
    (removal, _) = simulate(
      only: [],
      () => tasks.all(
        () => remove(ann, "web", id),
        () => tasks.map_index(4, _ => download_until_gone(ann, "web", id, file)),
      ),
    )

    expect removal.status() == 204
  })
}

// These are the changes that delete a stored file, and the refusals that a download may then get.
table Deletion   | refusals: List<Int> {
  entry          | [404]
  entry_replaced | [404]
  account        | [401, 404]
  repeated_file  | []
  damaged_copy   | [503]
  other_group    | []
}

test "no change that deletes a file makes a download look like an outage" with scenarios {
  set_time_limit(2m)
  deletion = each(Deletion.all)
  with_server(() => {
    ann = sign_up("ann")
    file = file_of("6.1")
    ids = ["web", "db"].map(group => upload(ann, group, file).text_at("id"))
    if deletion is :damaged_copy {
      for path in stored_copies() { Damage.change_byte(0).apply(path) }
    }

    (status, replies) = simulate(
      only: [],
      () => tasks.all(
        () => match deletion {
          :entry => remove(ann, "web", ids[0]).status()
          :entry_replaced => {
            _ = remove(ann, "web", ids[0])
            upload(ann, "web", file).status()
          }
          :account => leave(ann).status()
          :repeated_file | :damaged_copy => upload(ann, "web", file).status()
          :other_group => remove(ann, "db", ids[1]).status()
        },
        () => tasks.map_index(12, max_tasks: 4, _ => download(ann, "web", ids[0])),
      ),
    )

    expect status is 200..=204
    for reply in replies {
      if not deletion.refusals.has(reply.status()) {
        expect (reply.status(), reply.body) == (200, file)
      }
    }
  })
}

test "a refused or repeated upload leaves no file behind" with scenarios {
  with_server(() => {
    ann = sign_up("ann")
    for status in [201, 200, 200] {
      expect upload(ann, "web", "# repeated\n{file_of("6.1")}").status() == status
    }

    file = "# refused\n{file_of("6.2")}"
    expect upload(ann, "web", "# refused\n").status() == 400
    expect upload(ann, "web", "{file}release 6.3").status() == 400
    expect upload(ann, "web", file.pad_end(8_193)).status() == 413
    expect upload(ann, "..", file).status() == 400
    expect upload(anonymous(), "web", file).status() == 401

    wait(5s)
    expect (copies_on_disk("repeated"), copies_on_disk("refused")) == (1, 0)
  })
}

test "a file is deleted with its entry or its account, and its copies aren't" with scenarios {
  with_server(() => {
    (ann, bo) = (sign_up("ann"), sign_up("bo"))
    file = "# shared\n{file_of("6.1")}"
    ids = [(ann, "web"), (ann, "db"), (bo, "web")].map(((client, group)) => {
      upload(client, group, file).text_at("id")
    })

    expect copies_on_disk("shared") == 3
    expect remove(ann, "web", ids[0]).status() == 204
    wait(5s)
    expect copies_on_disk("shared") == 2
    expect download(ann, "db", ids[1]).body == file

    expect leave(ann).status() == 204
    wait(5s)
    expect copies_on_disk("shared") == 1 and stored_rows("entries").size == 1
    expect download(bo, "web", ids[2]).body == file
  })
}

test "an upload leaves nothing behind if its account is deleted while it's on its way"
    with scenarios {
  with_server(() => {
    ann = sign_up("ann")
    (script, _) = new_script(ann)
    statuses = tasks.all(
      () => upload(script.with_slow_body(1s), "web", "# late\n{file_of("6.1")}").status(),
      () => {
        wait(500ms)
        leave(ann).status()
      },
    )

    wait(5s)
    expect statuses == (401, 204)
    expect stored_rows("entries").is_empty() and copies_on_disk("late") == 0
  })
}

fn built_file(release: Str) -> Text { "# built\n{file_of(release)}" }

test "whatever fails, a restart leaves just the files of the listed entries" with scenarios {
  set_time_limit(5m)
  with_server(() => {
    ann = sign_up("ann")
    ids = ["5.9", "5.10"].map(release => upload(ann, "web", built_file(release)).text_at("id"))
    removal = simulate(() => {
      _ = upload(ann, "web", built_file("5.10"))
      _ = upload(ann, "web", built_file("6.1"))
      remove(ann, "web", ids[0])
    })

    // If the system refuses to delete a file, or the request that was deleting it is stopped, the
    // library leaves it for the next start.
    send_sigterm()
    start([])
    wait(5s)

    kept = listed(ann, "web", "id")
    expect kept.has(ids[1])
    if removal.end is :status(204) { expect not kept.has(ids[0]) }
    expect copies_on_disk("built") == kept.size
    for index, release in listed(ann, "web", "release") {
      expect download(ann, "web", kept[index]).body == built_file(release)
    }
  })
}
