// Who may see what. Each member has a catalog of their own, and handlers look inside its rows only
// through these functions.
import error
import server/http
import server/private_rows { Private, Reader }
import server/saved_state { Tx }
import ./state { Choices, Entry, EntryKey, GroupKey, State }

// Who is asking. The field is private, so that handlers can't read a row themselves.
pub check Viewer { reader: Reader }

pub fn viewer_for(caller: http.SignedIn<Text>) -> Viewer {
  claim result.reader.owner == caller.id

  Viewer { reader: private_rows.read_as(caller.id) }
}

// Who a change is for, which a handler can't set. Use this inside a change, so that a proof of the
// rules knows it too.
pub fn writer_for(tx: Tx) -> Viewer {
  claim result.reader.owner == tx.user_id

  Viewer { reader: private_rows.read_as(tx.user_id) }
}

// The member whose catalog the viewer works with.
pub fn Viewer.owner(self) -> Str { @reader.owner }

pub fn Viewer.key(self, group: Str, id: Str) -> EntryKey { (@owner(), group, id) }

pub fn Viewer.group_key(self, group: Str) -> GroupKey { (@owner(), group) }

// Claims describe the viewer's catalog with these.
pub spec fn Viewer.has(self, state: State, group: Text, id: Text) -> Bool {
  state.entries.row((@reader.owner, group, id)) is not none
}

// A group exists for as long as it has an entry.
pub spec fn Viewer.has_group(self, state: State, group: Text) -> Bool {
  any id: Text { @has(state, group, id) }
}

pub spec fn Viewer.stored(self, state: State, group: Text, id: Text) -> Entry? {
  row = try state.entries.row((@reader.owner, group, id))
  row.read(@reader)
}

pub spec fn Viewer.chosen(self, state: State, group: Text) -> Choices {
  row = state.choices.row((@reader.owner, group)) else return Choices {}
  row.read(@reader) else Choices {}
}

pub spec fn Viewer.count(self, state: State, group: Text) -> Int {
  state.entries.count_in(:under((@reader.owner, group)))
}

pub spec fn Viewer.release_of(self, state: State, group: Text, id: Text) -> Text {
  @stored(state, group, id)?.description.release else ""
}

// Pass a row that was found under the viewer's own key. Skipping any other would hide a bug behind
// a listing that's too short.
pub fn read_entry(viewer: Viewer, stored: Private<Entry>) -> read Entry {
  claim stored.owner == viewer.reader.owner

  stored.read(viewer.reader) else panic("an entry is under a key that isn't its owner's")
}

// True if both rows are the viewer's, and differ at most in which copy of the file they hold.
pub fn is_same_entry(viewer: Viewer, a: Private<Entry>, b: Private<Entry>) -> Bool {
  a.read(viewer.reader) is some(first)
    and b.read(viewer.reader) is some(second)
    and first.is_same_as(second)
}

// Someone else's entry gets 404, as if it didn't exist.
pub fn entry(state: State, viewer: Viewer, group: Str, id: Str) -> Entry {
  claim succeeds == viewer.has(state, group, id)
  claim if succeeds { identical(viewer.stored(state, group, id), some(result)) }

  read_entry(viewer, error.found(state.entries.get(viewer.key(group, id))))
}

pub fn has_group(state: State, viewer: Viewer, group: Str) -> Bool {
  claim result == viewer.has_group(state, group)
  claim result == (viewer.count(state, group) > 0)

  state.entries.count_under(viewer.group_key(group)) > 0
}

pub fn refuse_if_no_group(state: State, viewer: Viewer, group: Str) {
  if not has_group(state, viewer, group) { fail error.not_found() }
}

// This goes by the keys, since a member is sent the answer. A proof can show that those don't
// depend on other members' entries, and can't show that of the number from `count_under`.
pub fn group_size(state: State, viewer: Viewer, group: Str) -> Int {
  keys_of(state, viewer, group).size
}

pub fn choices(state: State, viewer: Viewer, group: Str) -> Choices {
  claim identical(result, viewer.chosen(state, group))

  stored = state.choices.get(viewer.group_key(group)) else return Choices {}
  stored.read(viewer.reader) else panic("choices are under a key that isn't their owner's")
}

pub fn has_release(state: State, viewer: Viewer, group: Str, release: Str) -> Bool {
  claim result == any id: Text {
    viewer.stored(state, group, id) is some(entry) and entry.description.release == release
  }

  keys_of(state, viewer, group).any(((_, _, id)) => release_of(state, viewer, group, id) == release)
}

pub fn keys_of(state: State, viewer: Viewer, group: Str) -> List<EntryKey> {
  state.entries.keys_in(:under(viewer.group_key(group)))
}

pub fn release_of(state: State, viewer: Viewer, group: Str, id: Str) -> Text {
  state.entries.read(viewer.key(group, id), stored => release_in(viewer, stored))
    else panic("a listed or pinned id has no row")
}

pub fn release_in(viewer: Viewer, stored: Private<Entry>) -> Text {
  read_entry(viewer, stored).description.release
}
