// What must never happen to a group's default. Each route's claims say that it gives the entry that
// `is_default` names, so these hold for all of them.
part of defaults

pub proof fn default_is_unique(state: State, viewer: Viewer, group: Text, a: Text, b: Text) {
  require is_default(state, viewer, group, a), is_default(state, viewer, group, b)
  claim a == b

  release.older_is_total(viewer.release_of(state, group, a), viewer.release_of(state, group, b))
}

pub proof fn default_is_not_blocked(state: State, viewer: Viewer, group: Text, id: Text) {
  require is_default(state, viewer, group, id)
  claim viewer.stored(state, group, id) is some(entry)
    and not viewer.chosen(state, group).blocked.has(entry.description.release)
}

// No machine is told to boot an older kernel than one that its owner allows.
pub proof fn default_is_newest_allowed(
  state: State,
  viewer: Viewer,
  group: Text,
  id: Text,
  other: Text,
) {
  require is_default(state, viewer, group, id), allows(state, viewer, group, other)
  claim not is_older(viewer.release_of(state, group, id), viewer.release_of(state, group, other))

  release.older_is_total(
    viewer.release_of(state, group, id),
    viewer.release_of(state, group, other),
  )
}

pub proof fn pinned_entry_is_stored_and_default(
  state: State,
  viewer: Viewer,
  group: Text,
  id: Text,
) {
  require is_sound(state, viewer, group), viewer.chosen(state, group).pinned == id
  claim viewer.has(state, group, id) and is_default(state, viewer, group, id)
}
