// The routes that upload, download and remove one boot entry.
import codec
import error
import json { Json }
import multipart
import sha256
import streams
import server/attachments { File }
import server/blobs
import server/http { Created, Reply, Request, Response, SignedIn }
import server/private_rows { Private }
import server/rules
import server/saved_state { Tx }
import server/verbs { Verbs }
import ./access { Viewer }
import ./entry_file { Refusal }
import ./keys
import ./state { database, Entry, GroupName, max_file_bytes, State }

pub fn add_routes(edit router: http.Router<Text>) {
  router.with(keys.accepted, routes => {
    routes.write("POST /entries", upload)
    routes.stream("GET /groups/:group/entries/:id/file", download)
  })

  router.write("DELETE /groups/:group/entries/:id", remove)
}

data Uploaded is Json { id: Text, group: Text, release: Text }

fn upload(caller: SignedIn<Text>, request: Request, form: multipart.Form) -> Response {
  group = group_in(form)
  content = file_in(form)
  description = entry_file.parse(content) catch refusal { return refuse(refusal) }
  bad_copy = find_bad_copy(request, access.viewer_for(caller), group, content)
  var at: Size = 0
  attachments.create(
    rules.caller(caller),
    caller.id,
    database.upload_folder(),
    max_file_bytes,
    () => streams.next_from(content, edit at),
    database,
    (state, tx, file) => {
      store(edit state, edit tx, group, Entry(content, description, file, tx.now), bad_copy)
    },
  )
}

// If the group has this file already, returns its stored copy unless that reads back whole. A read
// may also fail for a passing reason, but it does no harm to replace a sound copy.
fn find_bad_copy(request: Request, viewer: Viewer, group: Str, content: [u8]) -> File? {
  hash = codec.hex(sha256.sha256(content))
  file = try database.read(request, state => {
    (_, stored) = try state.entries.find(it => it.content, (viewer.owner(), group, hash))
    some(access.read_entry(viewer, stored).file)
  })

  var read_back = List<u8>()
  folder = database.upload_folder()
  blobs.read(folder, file.blob, 0, file.blob.size, chunk => read_back.extend(chunk)) catch _ {
    return file
  }

  if read_back == content { none } else { file }
}

fn store(edit state: State, edit tx: Tx, group: Str, entry: Entry, bad_copy: File?) -> Response {
  viewer = access.writer_for(tx)
  (id, is_new) = add_once(edit state, edit tx, viewer, group, entry)
  if bad_copy is some(bad) { replace_copy(edit state, viewer, group, id, bad, entry.file) }

  uploaded = Uploaded { id, group, release: entry.description.release }
  if is_new { Created(uploaded).respond() } else { http.json_of(200, uploaded) }
}

// A script that got no reply sends its file again, so a file that the group has isn't added twice.
// Returns the id of the group's entry with this file, and whether it's new.
fn add_once(
  edit state: State,
  edit tx: Tx,
  viewer: Viewer,
  group: Str,
  entry: Entry,
) -> (Text, Bool) {
  claim viewer.has(state, group, result.0)
  claim if viewer.stored(state, group, result.0) is some(kept) {
    kept.file.sha256 == entry.file.sha256
  }

  // It adds this one row, or changes nothing.
  claim if result.1 {
    identical(viewer.stored(state, group, result.0), some(entry))
      and not viewer.has(old state, group, result.0)
      and state.entries.differs_only_at((old state).entries, (viewer.owner(), group, result.0))
  } else {
    identical(state, old state)
  }

  // No file is stored twice in a group.
  claim every id: Text {
    if viewer.stored(old state, group, id) is some(kept) and kept.file.sha256 == entry.file.sha256 {
      not result.1
    }
  }

  same_file = state.entries.find(it => it.content, (viewer.owner(), group, entry.file.sha256))
  if same_file is some(((_, _, id), _)) { return (id, false) }

  id = tx.new_id()
  state.entries.insert(viewer.key(group, id), Private(viewer.owner(), entry))
  (id, true)
}

// Does nothing unless the entry still has the bad copy, since another upload may have mended it.
// The library deletes whichever copy no entry holds.
fn replace_copy(edit state: State, viewer: Viewer, group: Str, id: Str, bad: File, sound: File) {
  claim succeeds == viewer.has(old state, group, id)
  claim if viewer.stored(old state, group, id) is some(before) and before.file == bad {
    viewer.stored(state, group, id) is some(after)
      and identical(after.file, sound)
      and after.is_same_as(before)
      and state.entries.differs_only_at((old state).entries, (viewer.owner(), group, id))
  } else {
    identical(state, old state)
  }

  entry = access.entry(state, viewer, group, id)
  if entry.file != bad { return }
  state.entries.put(viewer.key(group, id), Private(viewer.owner(), entry.with_copy(sound)))
}

fn group_in(form: multipart.Form) -> GroupName {
  name = error.check_field("group", form.fields.get("group"), "is needed")
  error.check_field(
    "group",
    GroupName.of(name),
    "must be 1 to 100 letters, digits, dots, dashes or underscores, and can't start with a dot",
  )
}

fn file_in(form: multipart.Form) -> [u8] {
  if form.files.size > 1 {
    fail error.bad_request("Send one file at a time.", code: "many_files")
  }

  file = error.check_field("file", form.file("file"), "is needed, and must be sent as a file")
  if file.content.size > max_file_bytes {
    fail error.new(413, "An entry file has at most {max_file_bytes} bytes.", code: "too_large")
  }

  file.content
}

// This is the library's form of error, with the line and the key as fields for scripts.
data Refused is Json {
  error: Text,
  message: Text,
  key: Text? = none,
  line: Int? = none,
  first_line: Int? = none,
}

fn refuse(refusal: Refusal) -> Response {
  body = match refusal {
    :not_text(line) => Refused {
      error: "not_text",
      message: "Line {line} isn't UTF-8 text, or has a control character, U+2028 or U+2029.",
      line,
    }
    :bad_key(line) => Refused {
      error: "bad_key",
      message: "Line {line} must start with a key of a-z, 0-9, - or _, and then a space.",
      line,
    }
    :repeated_key(key, line, first_line) => Refused {
      error: "repeated_key",
      message: "Line {line} gives '{key}' again, after line {first_line}.",
      key,
      line,
      first_line,
    }
    :empty_release(line) => Refused {
      error: "empty_release",
      message: "Line {line} gives 'release' no value.",
      key: "release",
      line,
    }
    :bad_release(line) => Refused {
      error: "bad_release",
      message: "Line {line} must give a release that starts with a digit from 0 to 9.",
      key: "release",
      line,
    }
    :no_release => Refused {
      error: "no_release",
      message: "The file has no 'release' line.",
      key: "release",
    }
    :empty_kernel(line) => Refused {
      error: "empty_kernel",
      message: "Line {line} gives 'kernel' no value.",
      key: "kernel",
      line,
    }
    :no_kernel => Refused {
      error: "no_kernel",
      message: "The file has no 'kernel' line.",
      key: "kernel",
    }
  }

  http.json(400, json.encode(body))
}

fn download(caller: SignedIn<Text>, edit out: http.Stream, request: Request, group: Str, id: Str) {
  viewer = access.viewer_for(caller)
  file = database.read(request, state => access.entry(state, viewer, group, id).file)
  (folder, name) = (database.upload_folder(), "{id}.conf")
  attachments.send(request, folder, file, "text/plain; charset=utf-8", name, edit out) catch e {
    // If the entry has been removed since it was found, this fails with 404.
    _ = database.read(request, state => access.entry(state, viewer, group, id))
    fail e
  }
}

fn remove(caller: SignedIn<Text>, request: Request, group: Str, id: Str) -> Response {
  database.write(request, caller, (state, tx) => {
    remove_entry(edit state, access.writer_for(tx), group, id)
    tx.log_after_commit("{tx.caller_id} removed entry {id}")
    http.empty(204)
  })
}

// The entry's file is deleted along with it.
fn remove_entry(edit state: State, viewer: Viewer, group: Str, id: Str) {
  claim succeeds == viewer.has(old state, group, id)
  claim not viewer.has(state, group, id)
  claim state.entries.differs_only_at((old state).entries, (viewer.owner(), group, id))

  _ = access.entry(state, viewer, group, id)  // This fails unless the viewer has such an entry.
  state.entries.remove(viewer.key(group, id))
}
