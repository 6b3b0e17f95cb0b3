// Which of a group's entries is its default. The spec functions define that, and the rest finds it.
part proofs/default_laws

import error
import server/attachments { File }
import ./access { Viewer }
import ./listing
import ./release { compare, has_mark, is_older, older_is_transitive }
import ./state { State }

// True if the group has this entry, and its choices would let that be the default.
pub spec fn allows(state: State, viewer: Viewer, group: Text, id: Text) -> Bool {
  entry = viewer.stored(state, group, id) else return false
  choices = viewer.chosen(state, group)
  not choices.blocked.has(entry.description.release) and match choices.pinned {
    some(pinned) => id == pinned
    none => choices.allows_candidates or not has_mark(entry.description.release)
  }
}

// Of the entries that are allowed, the default has the newest release, and then the highest id.
pub spec fn is_default(state: State, viewer: Viewer, group: Text, id: Text) -> Bool {
  allows(state, viewer, group, id) and every other: Text {
    if other != id and allows(state, viewer, group, other) {
      is_older(viewer.release_of(state, group, other), viewer.release_of(state, group, id))
        or (viewer.release_of(state, group, other) == viewer.release_of(state, group, id)
          and other < id)
    }
  }
}

// A group with no choices allows all of its entries. One with choices has to allow some entry.
pub spec fn is_sound(state: State, viewer: Viewer, group: Text) -> Bool {
  state.choices.row((viewer.owner(), group)) is none
    or any id: Text { allows(state, viewer, group, id) }
}

// False if the group has choices, and they allow none of its entries, or it has none left.
pub fn choices_leave_a_default(state: State, viewer: Viewer, group: Str) -> Bool {
  claim result == is_sound(state, viewer, group)

  if not state.choices.has(viewer.group_key(group)) { return true }
  chosen = access.choices(state, viewer, group)
  access.keys_of(state, viewer, group).any(((_, _, id)) => {
    chosen.allows(id, access.release_of(state, viewer, group, id))
  })
}

// Call this after editing a group. The failure discards the edit.
pub fn refuse_if_no_default(state: State, viewer: Viewer, group: Str) {
  if not choices_leave_a_default(state, viewer, group) {
    fail error.conflict("That would leave the group with no default.", code: "no_default")
  }
}

// Pass a group that has entries. A whole fleet may ask for its default at once, so this neither
// sorts the entries nor copies them.
pub fn default_id(state: State, viewer: Viewer, group: Str) -> Text {
  claim is_default(state, viewer, group, result)

  chosen = access.choices(state, viewer, group)
  if chosen.pinned is some(id) and chosen.allows(id, access.release_of(state, viewer, group, id)) {
    return id
  }

  var newest: (Text, Text)? = none  // An id and its release.
  for row in state.entries.all().under(viewer.group_key(group)) {
    invariant if newest is some((best, its_release)) {
      allows(state, viewer, group, best) and its_release == viewer.release_of(state, group, best)
    }

    invariant every seen: Text {
      if allows(state, viewer, group, seen)
          and not _rest.rows_left().has((viewer.owner(), group, seen)) {
        newest is some((best, _))
          and (best == seen or listing.lists_before(state, viewer, group, best, seen))
      }
    }

    (_, _, id) = row.key()
    release = row.read(stored => access.release_in(viewer, stored))
    if not chosen.allows(id, release) { continue }
    if newest is some((best, its_release)) {
      order = compare(release, its_release)
      if order == :older or (order == :same and id < best) { continue }
      prove every other: Text {
        if is_older(other, its_release) { is_older(other, release) }
      } by {
        older_is_transitive(other, its_release, release)
      }
    }

    newest = (id, release)
  }

  (id, _) = newest else panic("the rules leave every group a default")
  id
}

// Returns the id of the group's default, and the stored copy of its file.
pub fn default_file(state: State, viewer: Viewer, group: Str) -> (Text, File) {
  claim succeeds == viewer.has_group(state, group)
  claim if succeeds {
    viewer.stored(state, group, result.0) is some(entry) and identical(entry.file, result.1)
  }

  claim if succeeds { is_default(state, viewer, group, result.0) }
  claim if fails refusal { identical(refusal, error.not_found()) }

  access.refuse_if_no_group(state, viewer, group)
  id = default_id(state, viewer, group)
  (id, access.entry(state, viewer, group, id).file)
}
