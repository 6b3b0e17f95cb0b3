// The routes that upload, download and remove one boot entry.
import error
import json { Json }
import multipart
import streams
import server/attachments
import server/http { Created, Reply, Request, Response, SignedIn }
import server/private_rows { Private }
import server/rules
import server/saved_state { Tx }
import server/verbs { Verbs }
import ./access
import ./entry_file { Refusal }
import ./keys
import ./state { database, Entry, GroupName, max_file_bytes, State }

pub fn add_routes(edit router: http.Router<Text>) {
  router.with(keys.accepted, routes => {
    routes.write("POST /entries", upload)
    routes.stream("GET /groups/:group/entries/:id/file", download)
  })

  router.write("DELETE /groups/:group/entries/:id", remove)
}

data Uploaded is Json { id: Text, group: Text, release: Text }

fn upload(caller: SignedIn<Text>, form: multipart.Form) -> Response {
  group = group_in(form)
  content = file_in(form)
  description = entry_file.parse(content) catch refusal { return refuse(refusal) }
  var at: Size = 0
  attachments.create(
    rules.caller(caller),
    caller.id,
    database.upload_folder(),
    max_file_bytes,
    () => streams.next_from(content, edit at),
    database,
    (state, tx, file) => {
      store(edit state, edit tx, group, Entry(content, description, file, tx.now))
    },
  )
}

// A script that got no reply sends its file again, so a file that the group has isn't added twice.
fn store(edit state: State, edit tx: Tx, group: Str, take entry: Entry) -> Response {
  viewer = access.writer_for(tx)
  release = entry.description.release
  same_file = state.entries.find(it => it.content, (viewer.owner(), group, entry.file.sha256))
  if same_file is some(((_, _, id), _)) {
    return http.json_of(200, Uploaded { id, group, release })
  }

  id = tx.new_id()
  state.entries.insert(viewer.key(group, id), Private(tx.user_id, entry))
  Created(Uploaded { id, group, release }).respond()
}

fn group_in(form: multipart.Form) -> GroupName {
  name = error.check_field("group", form.fields.get("group"), "is needed")
  error.check_field(
    "group",
    GroupName.of(name),
    "must be 1 to 100 letters, digits, dots, dashes or underscores, and can't start with a dot",
  )
}

fn file_in(form: multipart.Form) -> [u8] {
  if form.files.size > 1 {
    fail error.bad_request("Send one file at a time.", code: "many_files")
  }

  file = error.check_field("file", form.file("file"), "is needed, and must be sent as a file")
  if file.content.size > max_file_bytes {
    fail error.new(413, "An entry file has at most {max_file_bytes} bytes.", code: "too_large")
  }

  file.content
}

// This is the library's form of error, with the line and the key as fields for scripts.
data Refused is Json {
  error: Text,
  message: Text,
  key: Text? = none,
  line: Int? = none,
  first_line: Int? = none,
}

fn refuse(refusal: Refusal) -> Response {
  body = match refusal {
    :not_text(line) => Refused {
      error: "not_text",
      message: "Line {line} isn't UTF-8 text, or has a control character.",
      line,
    }
    :bad_key(line) => Refused {
      error: "bad_key",
      message: "Line {line} must start with a key of a-z, 0-9, - or _, and then a space.",
      line,
    }
    :repeated_key(key, line, first_line) => Refused {
      error: "repeated_key",
      message: "Line {line} gives '{key}' again, after line {first_line}.",
      key,
      line,
      first_line,
    }
    :empty_release(line) => Refused {
      error: "empty_release",
      message: "Line {line} gives 'release' no value.",
      key: "release",
      line,
    }
    :no_release => Refused {
      error: "no_release",
      message: "The file has no 'release' line.",
      key: "release",
    }
  }

  http.json(400, json.encode(body))
}

fn download(caller: SignedIn<Text>, edit out: http.Stream, request: Request, group: Str, id: Str) {
  entry = database.read(request, state => access.entry(state, access.viewer_for(caller), group, id))
  folder = database.upload_folder()
  attachments.send(request, folder, entry.file, "text/plain; charset=utf-8", "{id}.conf", edit out)
}

// The entry's file is deleted along with it.
fn remove(caller: SignedIn<Text>, request: Request, group: Str, id: Str) -> Response {
  database.write(request, caller, (state, tx) => {
    viewer = access.writer_for(tx)
    _ = access.entry(state, viewer, group, id)  // This fails unless the viewer has such an entry.
    state.entries.remove(viewer.key(group, id))
    http.empty(204)
  })
}
