// The data folders that earlier versions wrote still open. They're kept in test/.
import server/scenarios { TestClient, as_user, day, move_clock, start, write_file }
import ../main { with_stopped_server }
import ./helpers/expectations { expect_chosen, expect_default }
import ./helpers/requests {
  allow_candidates, block, default_file, download, file_of, listed, pin, remove, unpin, upload,
}

fn with_server_on(folder: [(Str, [u8])], scene: fn()) {
  with_stopped_server(() => {
    for (name, content) in folder { write_file("data/{name}", content) }
    move_clock(day * -50)  // Scenes begin in March, when the folders' sessions have expired.
    start([])
    scene()
  })
}

fn signed_in(name: Str, token: Str) -> TestClient {
  as_user(name).with_header("authorization", "Bearer {token}")
}

// This is the data folder of a server that took files with no kernel, and any release. Ann signed
// up there on 2027-01-07, got this session, and uploaded three files to the group `old`.
const data_with_no_kernel = embed "../../test/data_with_no_kernel/"
const session_with_no_kernel = "s_60fd755d6608347d9b9995688ad26500"

test "entries that are already stored stay, though their files would now be refused"
    with scenarios {
  with_server_on(data_with_no_kernel, () => {
    ann = signed_in("ann", session_with_no_kernel)
    expect listed(ann, "old", "release") == ["6.2", "6.1", "v6.3"]
    expect listed(ann, "old", "is_default") == ["true", "false", "false"]
    expect ann.get("/groups").json_at("groups.0.default_entry.kernel") == "null"

    ids = listed(ann, "old", "id")
    files = ids.map(id => download(ann, "old", id).body)
    expect files == ["release 6.2\n", "release 6.1\nkernel /k\n", "release v6.3\nkernel /k\n"]

    expect upload(ann, "old", files[0]).text_at("error") == "no_kernel"
    expect upload(ann, "old", files[1]).status() == 200
    expect upload(ann, "old", files[2]).text_at("error") == "bad_release"
    expect listed(ann, "old", "id") == ids

    expect remove(ann, "old", ids[0]).status() == 204
    expect listed(ann, "old", "release") == ["6.1", "v6.3"]
  })
}

// This is the data folder of a server that had no choices. Ann signed up there on 2027-01-07, and
// uploaded 6.9.12 and 6.10-rc1 to the group `old` with this key.
const data_before_choices = embed "../../test/data_before_choices/"
const key_before_choices = "key_fdb0a2088334905f675e0331fe42abfb"
const session_before_choices = "s_b998fdceebbf8e078d8f5e89f17a8ec9"

test "a group that was stored before there were choices starts with none" with scenarios {
  with_server_on(data_before_choices, () => {
    script = signed_in("ann-build", key_before_choices)
    reply = script.get("/groups")
    fields = [
      "pinned", "blocked", "candidates", "default_entry.release", "default_entry.is_blocked",
    ]
    expect fields.map(field => reply.json_at("groups.0.{field}"))
      == ["null", "[]", "true", `"6.10-rc1"`, "false"]
    expect default_file(script, "old").body == file_of("6.10-rc1")
    expect default_file(script, "nope").status() == 404

    ann = signed_in("ann", session_before_choices)
    expect_chosen(ann, allow_candidates(ann, "old", false), listed(ann, "old", "id")[1])
  })
}

// This is the data folder of a server that took any text after a release's first digit. Ann signed
// up there on 2027-01-07, and uploaded 6.1 and `6.2 # rebuilt` to the group `old`.
const data_with_any_release = embed "../../test/data_with_any_release/"
const session_with_any_release = "s_39cbfa8d6d6cbc29ccb6104ac53a1886"

test "a stored release that would now be refused can still be booted, pinned and blocked"
    with scenarios {
  with_server_on(data_with_any_release, () => {
    ann = signed_in("ann", session_with_any_release)
    expect listed(ann, "old", "release") == ["6.2 # rebuilt", "6.1"]
    ids = listed(ann, "old", "id")
    files = ids.map(id => download(ann, "old", id).body)
    expect files == [file_of("6.2 # rebuilt"), file_of("6.1")]
    expect_default(ann, "old", ids[0])

    expect_chosen(ann, pin(ann, "old", ids[0]), ids[0])
    expect_chosen(ann, unpin(ann, "old"), ids[0])
    expect_chosen(ann, block(ann, "old", "6.2 # rebuilt"), ids[1])
    expect upload(ann, "old", files[0]).text_at("error") == "bad_release"
  })
}
