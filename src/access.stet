// Who may see what. Each member has a catalog of their own, and handlers look inside its rows only
// through these functions.
import error
import server/http
import server/private_rows { Private, Reader }
import server/saved_state { Tx }
import ./release { compare, has_mark, is_older, older_is_transitive }
import ./state { Choices, Entry, EntryKey, GroupKey, State }

// Who is asking. The field is private, so that handlers can't read a row themselves.
pub check Viewer { reader: Reader }

pub fn viewer_for(caller: http.SignedIn<Text>) -> Viewer {
  claim result.reader.owner == caller.id

  Viewer { reader: private_rows.read_as(caller.id) }
}

// Who a change is for, which a handler can't set. Use this inside a change, so that a proof of the
// rules knows it too.
pub fn writer_for(tx: Tx) -> Viewer {
  claim result.reader.owner == tx.user_id

  Viewer { reader: private_rows.read_as(tx.user_id) }
}

// The member whose catalog the viewer works with.
pub fn Viewer.owner(self) -> Str { @reader.owner }

pub fn Viewer.key(self, group: Str, id: Str) -> EntryKey { (@owner(), group, id) }

pub fn Viewer.group_key(self, group: Str) -> GroupKey { (@owner(), group) }

// Claims describe the viewer's catalog with these.
pub spec fn Viewer.has(self, state: State, group: Text, id: Text) -> Bool {
  state.entries.row((@reader.owner, group, id)) is not none
}

// A group exists for as long as it has an entry.
pub spec fn Viewer.has_group(self, state: State, group: Text) -> Bool {
  any id: Text { @has(state, group, id) }
}

pub spec fn Viewer.stored(self, state: State, group: Text, id: Text) -> Entry? {
  row = try state.entries.row((@reader.owner, group, id))
  row.read(@reader)
}

pub spec fn Viewer.chosen(self, state: State, group: Text) -> Choices {
  row = state.choices.row((@reader.owner, group)) else return Choices {}
  row.read(@reader) else Choices {}
}

// True if the group has this entry, and its choices would let that be the default.
pub spec fn Viewer.allows(self, state: State, group: Text, id: Text) -> Bool {
  entry = @stored(state, group, id) else return false
  choices = @chosen(state, group)
  not choices.blocked.has(entry.description.release) and match choices.pinned {
    some(pinned) => id == pinned
    none => choices.allows_candidates or not has_mark(entry.description.release)
  }
}

// Of the entries that are allowed, the default has the newest release, and then the highest id.
pub spec fn Viewer.is_default(self, state: State, group: Text, id: Text) -> Bool {
  @allows(state, group, id) and every other: Text {
    if other != id and @allows(state, group, other) {
      is_older(@release_of(state, group, other), @release_of(state, group, id))
        or (@release_of(state, group, other) == @release_of(state, group, id) and other < id)
    }
  }
}

// A listing has the newest release first, and of one release, the highest id.
pub spec fn Viewer.lists_before(self, state: State, group: Text, a: Text, b: Text) -> Bool {
  is_older(@release_of(state, group, b), @release_of(state, group, a))
    or (@release_of(state, group, a) == @release_of(state, group, b) and b < a)
}

pub spec fn Viewer.count(self, state: State, group: Text) -> Int {
  state.entries.count_in(:under((@reader.owner, group)))
}

pub spec fn Viewer.release_of(self, state: State, group: Text, id: Text) -> Text {
  @stored(state, group, id)?.description.release else ""
}

// A group with no choices allows all of its entries. One with choices has to allow some entry.
pub spec fn Viewer.is_sound(self, state: State, group: Text) -> Bool {
  state.choices.row((@reader.owner, group)) is none or any id: Text { @allows(state, group, id) }
}

// Pass a row that was found under the viewer's own key. Skipping any other would hide a bug behind
// a listing that's too short.
pub fn read_entry(viewer: Viewer, stored: Private<Entry>) -> read Entry {
  claim stored.owner == viewer.reader.owner

  stored.read(viewer.reader) else panic("an entry is under a key that isn't its owner's")
}

// True if both rows are the viewer's, and differ at most in which copy of the file they hold.
pub fn is_same_entry(viewer: Viewer, a: Private<Entry>, b: Private<Entry>) -> Bool {
  a.read(viewer.reader) is some(first)
    and b.read(viewer.reader) is some(second)
    and first.is_same_as(second)
}

// Someone else's entry gets 404, as if it didn't exist.
pub fn entry(state: State, viewer: Viewer, group: Str, id: Str) -> Entry {
  claim succeeds == viewer.has(state, group, id)
  claim if succeeds { identical(viewer.stored(state, group, id), some(result)) }

  read_entry(viewer, error.found(state.entries.get(viewer.key(group, id))))
}

pub fn has_group(state: State, viewer: Viewer, group: Str) -> Bool {
  claim result == viewer.has_group(state, group)
  claim result == (viewer.count(state, group) > 0)

  state.entries.count_under(viewer.group_key(group)) > 0
}

pub fn refuse_if_no_group(state: State, viewer: Viewer, group: Str) {
  if not has_group(state, viewer, group) { fail error.not_found() }
}

// This goes by the keys, since a member is sent the answer. A proof can show that those don't
// depend on other members' entries, and can't show that of the number from `count_under`.
pub fn group_size(state: State, viewer: Viewer, group: Str) -> Int {
  keys_of(state, viewer, group).size
}

pub fn choices(state: State, viewer: Viewer, group: Str) -> Choices {
  claim identical(result, viewer.chosen(state, group))

  stored = state.choices.get(viewer.group_key(group)) else return Choices {}
  stored.read(viewer.reader) else panic("choices are under a key that isn't their owner's")
}

// False if the group has choices, and they allow none of its entries, or it has none left.
pub fn choices_leave_a_default(state: State, viewer: Viewer, group: Str) -> Bool {
  claim result == viewer.is_sound(state, group)

  if not state.choices.has(viewer.group_key(group)) { return true }
  chosen = choices(state, viewer, group)
  keys_of(state, viewer, group)
    .any(((_, _, id)) => { chosen.allows(id, release_of(state, viewer, group, id)) })
}

// Pass a group that has entries. A whole fleet may ask for its default at once, so this neither
// sorts the entries nor copies them.
pub fn default_id(state: State, viewer: Viewer, group: Str) -> Text {
  claim viewer.is_default(state, group, result)

  chosen = choices(state, viewer, group)
  if chosen.pinned is some(id) and chosen.allows(id, release_of(state, viewer, group, id)) {
    return id
  }

  var newest: (Text, Text)? = none  // An id and its release.
  for row in state.entries.all().under(viewer.group_key(group)) {
    invariant if newest is some((best, its_release)) {
      viewer.allows(state, group, best) and its_release == viewer.release_of(state, group, best)
    }

    invariant every seen: Text {
      if viewer.allows(state, group, seen)
          and not _rest.rows_left().has((viewer.owner(), group, seen)) {
        newest is some((best, _))
          and (best == seen or viewer.lists_before(state, group, best, seen))
      }
    }

    (_, _, id) = row.key()
    release = row.read(stored => release_in(viewer, stored))
    if not chosen.allows(id, release) { continue }
    if newest is some((best, its_release)) {
      order = compare(release, its_release)
      if order == :older or (order == :same and id < best) { continue }
      prove every other: Text {
        if is_older(other, its_release) { is_older(other, release) }
      } by {
        older_is_transitive(other, its_release, release)
      }
    }

    newest = (id, release)
  }

  (id, _) = newest else panic("the rules leave every group a default")
  id
}

pub fn has_release(state: State, viewer: Viewer, group: Str, release: Str) -> Bool {
  claim result == any id: Text {
    viewer.stored(state, group, id) is some(entry) and entry.description.release == release
  }

  keys_of(state, viewer, group).any(((_, _, id)) => release_of(state, viewer, group, id) == release)
}

pub fn keys_of(state: State, viewer: Viewer, group: Str) -> List<EntryKey> {
  state.entries.keys_in(:under(viewer.group_key(group)))
}

fn release_of(state: State, viewer: Viewer, group: Str, id: Str) -> Text {
  state.entries.read(viewer.key(group, id), stored => release_in(viewer, stored))
    else panic("a listed or pinned id has no row")
}

fn release_in(viewer: Viewer, stored: Private<Entry>) -> Text {
  read_entry(viewer, stored).description.release
}
