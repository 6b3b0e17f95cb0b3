// The routes that upload, download and remove one boot entry.
import error
import json { Json }
import multipart
import streams
import server/attachments { File }
import server/http { Created, Reply, Request, Response, SignedIn }
import server/private_rows { Private }
import server/rules
import server/saved_state { Tx }
import server/verbs { Verbs }
import ./access { Viewer }
import ./defaults
import ./entry_file
import ./file_refusals
import ./keys
import ./reserve
import ./state { database, Entry, GroupName, max_file_bytes, State }

pub fn add_routes(edit router: http.Router<Text>) {
  router.with(keys.accepted, routes => {
    routes.write("POST /entries", upload)
    routes.stream("GET /groups/:group/entries/:id/file", download)
  })

  router.write("DELETE /groups/:group/entries/:id", remove)
}

data Uploaded is Json { id: Text, group: Text, release: Text }

// What became of an upload whose file is acceptable. The first two have its entry's id.
type Outcome = added(Text) | mended(Text) | no_room

fn upload(caller: SignedIn<Text>, form: multipart.Form) -> Response {
  group = group_in(form)
  content = file_in(form)
  description = entry_file.parse(content) catch refusal { return file_refusals.respond(refusal) }
  memory = reserve.level()
  var at: Size = 0
  outcome = attachments.create(
    rules.caller(caller),
    caller.id,
    database.upload_folder(),
    max_file_bytes,
    () => streams.next_from(content, edit at),
    database,
    (state, tx, file) => {
      stored = store(edit state, edit tx, group, Entry(content, description, file, tx.now))
      keep_if_room(edit tx, stored, memory)
    },
  )

  match outcome {
    :added(id) => Created(Uploaded { id, group, release: description.release }).respond()
    :mended(id) => http.json_of(200, Uploaded { id, group, release: description.release })
    :no_room => fail reserve.no_room()
  }
}

fn store(edit state: State, edit tx: Tx, group: Str, entry: Entry) -> Outcome {
  viewer = access.writer_for(tx)
  (id, is_new) = add_once(edit state, edit tx, viewer, group, entry)
  if is_new { return :added(id) }

  // The stored copy may be damaged or lost, and server/attachments only finds that out as it sends
  // one. This upload's copy has just been written, so it's the one to keep.
  replace_copy(edit state, viewer, group, id, entry.file)
  :mended(id)
}

// Only a new entry needs room. It's discarded by a dry run, and not by failing, so that the rules
// still run and a full group or account gets its 409 ahead of the 507.
fn keep_if_room(edit tx: Tx, take stored: Outcome, memory: reserve.Level) -> Outcome {
  if stored is :added(_) and memory is :down_to_reserve {
    tx.dry_run()
    return :no_room
  }

  stored
}

// A script that got no reply sends its file again, so a file that the group has isn't added twice.
// Returns the id of the group's entry with this file, and whether it's new.
fn add_once(
  edit state: State,
  edit tx: Tx,
  viewer: Viewer,
  group: Str,
  entry: Entry,
) -> (Text, Bool) {
  claim viewer.has(state, group, result.0)
  claim if viewer.stored(state, group, result.0) is some(kept) {
    kept.file.sha256 == entry.file.sha256
  }

  // It adds this one row, or changes nothing.
  claim if result.1 {
    identical(viewer.stored(state, group, result.0), some(entry))
      and not viewer.has(old state, group, result.0)
      and state.entries.differs_only_at((old state).entries, (viewer.owner(), group, result.0))
  } else {
    identical(state, old state)
  }

  claim identical(state.choices, (old state).choices)

  // No file is stored twice in a group.
  claim every id: Text {
    if viewer.stored(old state, group, id) is some(kept) and kept.file.sha256 == entry.file.sha256 {
      not result.1
    }
  }

  same_file = state.entries.find(it => it.content, (viewer.owner(), group, entry.file.sha256))
  if same_file is some(((_, _, id), _)) { return (id, false) }

  id = tx.new_id()
  state.entries.insert(viewer.key(group, id), Private(viewer.owner(), entry))
  (id, true)
}

// The library deletes the old copy, since no entry holds it any longer.
fn replace_copy(edit state: State, viewer: Viewer, group: Str, id: Str, file: File) {
  claim succeeds == viewer.has(old state, group, id)
  claim if viewer.stored(old state, group, id) is some(before) {
    viewer.stored(state, group, id) is some(after)
      and identical(after.file, file)
      and after.is_same_as(before)
  }

  claim state.entries.differs_only_at((old state).entries, (viewer.owner(), group, id))
  claim identical(state.choices, (old state).choices)

  entry = access.entry(state, viewer, group, id)
  state.entries.put(viewer.key(group, id), Private(viewer.owner(), entry.with_copy(file)))
}

fn group_in(form: multipart.Form) -> GroupName {
  name = error.check_field("group", form.fields.get("group"), "is needed")
  error.check_field(
    "group",
    GroupName.of(name),
    "must be 1 to 100 letters, digits, dots, dashes or underscores, and can't start with a dot",
  )
}

fn file_in(form: multipart.Form) -> [u8] {
  if form.files.size > 1 {
    fail error.bad_request("Send one file at a time.", code: "many_files")
  }

  file = error.check_field("file", form.file("file"), "is needed, and must be sent as a file")
  if file.content.size > max_file_bytes {
    fail error.new(413, "An entry file has at most {max_file_bytes} bytes.", code: "too_large")
  }

  file.content
}

fn download(caller: SignedIn<Text>, edit out: http.Stream, request: Request, group: Str, id: Str) {
  viewer = access.viewer_for(caller)
  send_file(edit out, request, () => {
    database.read(request, state => (copy id, access.entry(state, viewer, group, id).file))
  })
}

// `find` returns an entry's id and its stored copy.
pub fn send_file(
  edit out: http.Stream,
  request: Request,
  find: fn() -> (Text, File) fails error.Error,
) {
  folder = database.upload_folder()
  var found = find()
  loop {
    (id, file) = found
    name = "{id}.conf"
    attachments.send(request, folder, file, "text/plain; charset=utf-8", name, edit out) catch e {
      // The copy may have been deleted since it was found, so this looks again. That fails with
      // 404, or finds what has taken its place. If it finds the same copy, that copy is bad.
      tried = replace(edit found, find())
      if found == tried { fail e }
      continue
    }

    return
  }
}

fn remove(caller: SignedIn<Text>, request: Request, group: Str, id: Str) -> Response {
  database.write(request, caller, (state, tx) => {
    remove_entry(edit state, access.writer_for(tx), group, id)
    tx.log_after_commit("{tx.caller_id} removed entry {id}")
    http.empty(204)
  })
}

// The entry's file is deleted along with it, and a group's choices with its last entry.
fn remove_entry(edit state: State, viewer: Viewer, group: Str, id: Str) {
  // It's refused only if there's no such entry, it's pinned, or the rest would have no default.
  claim succeeds
    == (viewer.has(old state, group, id)
      and viewer.chosen(old state, group).pinned != id
      and ((old state).choices.row((viewer.owner(), group)) is none
        or (any other: Text {
          other != id and defaults.allows(old state, viewer, group, other)
        })
        or every other: Text { other == id or not viewer.has(old state, group, other) }))
  claim if succeeds {
    not viewer.has(state, group, id) and defaults.is_sound(state, viewer, group)
  }

  claim state.entries.differs_only_at((old state).entries, (viewer.owner(), group, id))
  claim state.choices.differs_only_at((old state).choices, (viewer.owner(), group))
  claim every other: Text {
    if viewer.has(state, group, other) { identical(state.choices, (old state).choices) }
  }

  _ = access.entry(state, viewer, group, id)  // This fails unless the viewer has such an entry.
  if access.choices(state, viewer, group).pinned == id {
    fail error.conflict("That entry is pinned. Move or lift the pin first.", code: "pinned")
  }

  state.entries.remove(viewer.key(group, id))
  if not access.has_group(state, viewer, group) { state.choices.remove(viewer.group_key(group)) }

  defaults.refuse_if_no_default(state, viewer, group)
}
