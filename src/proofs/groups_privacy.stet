// What a member is sent depends on their own catalog alone. `a` and `b` may differ in any number of
// other members' entries and choices.
part of groups

pub proof fn listing_is_private(a: State, b: State, viewer: Viewer, group: Text) {
  require have_same_catalog(a, b, viewer)
  claim if listing_outcome(a, viewer, group) returns in_a
      and listing_outcome(b, viewer, group) returns in_b {
    identical(in_a, in_b)
  }

  entries_are_private(a, b, viewer, group)
}

pub proof fn groups_are_private(a: State, b: State, viewer: Viewer) {
  require have_same_catalog(a, b, viewer)
  claim if groups_of(a, viewer) returns in_a and groups_of(b, viewer) returns in_b {
    identical(in_a, in_b)
  }

  names_are_private(a, b, viewer)
  prove every name in group_names(a, viewer) {
    if summarize(a, viewer, name) returns in_a and summarize(b, viewer, name) returns in_b {
      identical(in_a, in_b)
    }
  } by {
    default_is_private(a, b, viewer, name)
    keys_are_private(a, b, viewer, name)
  }
}

pub proof fn entry_is_private(a: State, b: State, viewer: Viewer, group: Text, id: Text) {
  require have_same_catalog(a, b, viewer)
  claim if entry_outcome(a, viewer, group, id) returns in_a
      and entry_outcome(b, viewer, group, id) returns in_b {
    identical(in_a, in_b)
  }
}

pub proof fn default_file_is_private(a: State, b: State, viewer: Viewer, group: Text) {
  require have_same_catalog(a, b, viewer)
  claim if default_outcome(a, viewer, group) returns in_a
      and default_outcome(b, viewer, group) returns in_b {
    identical(in_a, in_b)
  }

  default_is_private(a, b, viewer, group)
}

pub proof fn listed_ids_are_private(
  a: State,
  b: State,
  viewer: Viewer,
  group: Text,
  guess: [Text],
) {
  require have_same_catalog(a, b, viewer)
  claim if listing.listed_ids(a, viewer, group, guess) returns in_a
      and listing.listed_ids(b, viewer, group, guess) returns in_b {
    identical(in_a, in_b)
  }

  if listing.listed_ids(a, viewer, group, guess) returns in_a
      and listing.listed_ids(b, viewer, group, guess) returns in_b {
    prove every x: Text {
      every y: Text {
        not (listing.lists_before(a, viewer, group, x, y)
          and listing.lists_before(a, viewer, group, y, x))
      }
    } by {
      release.older_is_total(viewer.release_of(a, group, x), viewer.release_of(a, group, y))
    }

    prove every id: Text {
      viewer.release_of(a, group, id) == viewer.release_of(b, group, id)
    }

    same_members_sorted(in_a, in_b, (x, y) => listing.lists_before(a, viewer, group, x, y))
  }
}

spec fn have_same_catalog(a: State, b: State, viewer: Viewer) -> Bool {
  (every key: EntryKey {
    if key.0 == viewer.owner() { identical(a.entries.row(key), b.entries.row(key)) }
  })
    and every key: GroupKey {
      if key.0 == viewer.owner() { identical(a.choices.row(key), b.choices.row(key)) }
    }
}

// A refusal could give something away too, so it's compared like any other reply.
type Outcome<T> = replied(T) | refused(error.Error)

fn listing_outcome(state: State, viewer: Viewer, group: Str) -> Outcome<Listing> {
  :replied(listing_of(state, viewer, group) catch refusal { return :refused(refusal) })
}

fn entry_outcome(state: State, viewer: Viewer, group: Str, id: Str) -> Outcome<Entry> {
  :replied(access.entry(state, viewer, group, id) catch refusal { return :refused(refusal) })
}

fn default_outcome(state: State, viewer: Viewer, group: Str) -> Outcome<(Text, File)> {
  :replied(defaults.default_file(state, viewer, group) catch refusal { return :refused(refusal) })
}

proof fn entries_are_private(a: State, b: State, viewer: Viewer, group: Text) {
  require have_same_catalog(a, b, viewer)
  claim if listing.entries_in(a, viewer, group) returns in_a
      and listing.entries_in(b, viewer, group) returns in_b {
    identical(in_a, in_b)
  }

  if listing.entries_in(a, viewer, group) returns in_a
      and listing.entries_in(b, viewer, group) returns in_b {
    same_members_sorted(in_a, in_b, (x, y) => x.id < y.id)
  }
}

proof fn default_is_private(a: State, b: State, viewer: Viewer, group: Text) {
  require have_same_catalog(a, b, viewer)
  claim every in_a: Text {
    every in_b: Text {
      if defaults.is_default(a, viewer, group, in_a)
          and defaults.is_default(b, viewer, group, in_b) {
        in_a == in_b
      }
    }
  }

  prove every in_a: Text {
    every in_b: Text {
      if defaults.is_default(a, viewer, group, in_a)
          and defaults.is_default(b, viewer, group, in_b) {
        in_a == in_b
      }
    }
  } by {
    release.older_is_total(viewer.release_of(a, group, in_a), viewer.release_of(a, group, in_b))
  }
}

proof fn keys_are_private(a: State, b: State, viewer: Viewer, group: Text) {
  require have_same_catalog(a, b, viewer)
  claim if access.keys_of(a, viewer, group) returns in_a
      and access.keys_of(b, viewer, group) returns in_b {
    identical(in_a, in_b)
  }

  if access.keys_of(a, viewer, group) returns in_a
      and access.keys_of(b, viewer, group) returns in_b {
    same_members_sorted(in_a, in_b, (x, y) => x < y)
  }
}

proof fn names_are_private(a: State, b: State, viewer: Viewer) {
  require have_same_catalog(a, b, viewer)
  claim identical(group_names(a, viewer), group_names(b, viewer))

  same_members_sorted(group_names(a, viewer), group_names(b, viewer), (x, y) => x < y)
}
