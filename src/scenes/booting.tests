// How a machine fetches its group's default, even while that changes.
import tasks
import server/scenarios { Reply, anonymous }
import ../main { with_server }
import ./helpers/host { Damage, stored_copies }
import ./helpers/requests {
  add, block, default_file, download, file_of, listed, new_script, remove, sign_up, upload,
}

test "a group's address sends its default's file, as that entry's own download does"
    with scenarios {
  with_server(() => {
    ann = sign_up("ann")
    (script, _) = new_script(ann)
    ids = add(ann, "web", ["6.10", "6.9"])
    own = download(ann, "web", ids[0])
    for client in [ann, script] {
      reply = default_file(client, "web")
      expect (reply.status(), reply.body) == (200, file_of("6.10"))
      for name in ["content-type", "content-disposition", "cache-control", "etag"] {
        expect reply.header(name) == own.header(name)
      }
    }

    expect default_file(script, "nope").status() == 404
    expect default_file(sign_up("bob"), "web").status() == 404
    expect default_file(anonymous(), "web").status() == 401
  })
}

test "a machine that polls gets 304 until the default changes" with scenarios {
  with_server(() => {
    ann = sign_up("ann")
    (machine, _) = new_script(ann)
    _ = add(ann, "poll", ["6.1", "6.2"])
    polling = machine.with_header("if-none-match", default_file(machine, "poll").header("etag"))
    unchanged = default_file(polling, "poll")
    expect (unchanged.status(), unchanged.body) == (304, "")

    expect block(ann, "poll", "6.2").status() == 200
    changed = default_file(polling, "poll")
    expect (changed.status(), changed.body) == (200, file_of("6.1"))
  })
}

test "when the default is removed, the next newest takes its place" with scenarios {
  with_server(() => {
    ann = sign_up("ann")
    ids = add(ann, "web", ["5.9", "5.10", "6.1"])
    expect remove(ann, "web", ids[2]).status() == 204
    expect listed(ann, "web", "release") == ["5.10", "5.9"]
    expect listed(ann, "web", "is_default") == ["true", "false"]
    expect download(ann, "web", ids[2]).status() == 404
  })
}

test "a default whose copy is bad gets 503, and never another entry's file" with scenarios {
  damage = each(Damage.change_byte(8), Damage.lose)
  with_server(() => {
    ann = sign_up("ann")
    _ = add(ann, "web", ["6.2"])
    damage.apply(stored_copies()[0])
    _ = add(ann, "web", ["6.1"])
    expect default_file(ann, "web").status() == 503

    expect upload(ann, "web", file_of("6.2")).status() == 200
    reply = default_file(ann, "web")
    expect (reply.status(), reply.body) == (200, file_of("6.2"))
  })
}

// This is short, so that its tasks are run in enough orders for a copy to go just as it's sent.
test "a fetch that races its default's removal gets that file or the next default's"
    with scenarios {
  with_server(() => {
    ann = sign_up("ann")
    ids = add(ann, "web", ["6.1", "6.2"])
    (removal, _) = simulate(
      only: [],
      () => tasks.all(
        () => remove(ann, "web", ids[1]),
        () => tasks.map_index(
          4,
          _ => loop {
            reply = default_file(ann, "web")
            at = [file_of("6.1"), file_of("6.2")].find(reply.body) else panic("it got {reply.body}")
            expect reply.status() == 200 and reply.header("content-disposition").contains(ids[at])
            if at == 0 { return }
          },
        ),
      ),
    )

    expect removal.status() == 204
  })
}

// The default is 6.N, where N is at least `oldest` and at most `newest`.
type Progress { accepted: Int = 0, sent: Int = 0 }
shared port Rollout = Progress { begin_upload, end_upload, oldest, newest }

fn Progress.begin_upload(edit self) { @sent += 1 }
fn Progress.end_upload(edit self) { @accepted += 1 }
fn Progress.oldest(self) -> Int { @accepted }
fn Progress.newest(self) -> Int { @sent }

test "while its default is replaced, a group's address sends one that was the default"
    with scenarios, Rollout = Progress {} {
  set_time_limit(2m)
  with_server(() => {
    ann = sign_up("ann")
    var ids = add(ann, "web", ["6.0"])
    (_, fetches) = simulate(
      only: [],
      () => tasks.all(
        () => for minor in 1..=6 {
          Rollout.begin_upload()
          ids += add(ann, "web", ["6.{minor}"])
          Rollout.end_upload()
          expect remove(ann, "web", ids[minor - 1]).status() == 204
        },
        () => tasks.map_index(4, _ => {
          var seen = List<(Int, Reply)>()
          while Rollout.oldest() < 6 {
            oldest = Rollout.oldest()
            reply = default_file(ann, "web")
            expect reply.status() == 200
            minor = List.filled_by(7, minor => file_of("6.{minor}")).find(reply.body) else -1
            expect oldest <= minor <= Rollout.newest()
            seen.push((minor, reply))
          }

          seen
        }),
      ),
    )

    for seen in fetches {
      for (minor, reply) in seen {
        expect reply.header("content-disposition").contains(ids[minor])
      }
    }
  })
}
