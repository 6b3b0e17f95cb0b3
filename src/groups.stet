// The routes that list what each group of machines can boot.
part proofs/groups_privacy

import error
import json { Json }
import server/attachments { File }
import server/http { Request, Response, SignedIn }
import server/verbs { Verbs }
import ./access { Viewer }
import ./defaults
import ./keys
import ./listing { Listed }
import ./release
import ./state { database, Entry, EntryKey, GroupKey, State }

pub fn add_routes(edit router: http.Router<Text>) {
  router.with(keys.accepted, routes => {
    routes.read("GET /groups/:group/entries", list_entries)

    // The longest list of groups, with every block in it, needs a little over the usual 256 MiB.
    routes.with(http.Options { memory: 320 << 20 }, roomy => roomy.read("GET /groups", list_groups))
  })
}

// A list can be over 100 MB of JSON. So it's encoded inside the read, which takes turns with other
// requests, and may go on past the CPU limit that would stop a handler.
fn read_as_json<T: Json>(
  request: Request,
  list: pure fn(State) -> T fails error.Error,
) -> Response {
  database.read(request, state => http.json_of(200, list(state)))
}

pub data Group {
  name: Text,
  entry_count: Int,
  default_entry: Listed,
  pinned: Text?,
  blocked: List<Text>,
  candidates: Bool,
}

pub Group is Json { writes_null = true }

data Groups is Json { groups: List<Group> }

fn list_groups(caller: SignedIn<Text>, request: Request) -> Response {
  read_as_json(request, state => groups_of(state, access.viewer_for(caller)))
}

fn groups_of(state: State, viewer: Viewer) -> Groups {
  claim every group in result.groups { is_true_summary(group, state, viewer) }
  claim every name: Text {
    if viewer.has_group(state, name) {
      any group in result.groups { group.name == name }
    }
  }

  claim every i in 0..result.groups.size {
    every j in 0..i { result.groups[j].name < result.groups[i].name }
  }

  Groups { groups: group_names(state, viewer).map(name => summarize(state, viewer, name)) }
}

fn group_names(state: State, viewer: Viewer) -> List<Text> {
  claim every name in result { viewer.has_group(state, name) }
  claim every name: Text {
    if viewer.has_group(state, name) { result.has(name) }
  }

  claim every i in 0..result.size {
    every j in 0..i { result[j] < result[i] }
  }

  keys = state.entries.keys_in(:under(viewer.owner()))
  var names = keys.map(((_, group, _)) => group)
  prove every i in 1..names.size { names[i - 1] <= names[i] }
  names.dedup()
  names
}

pub fn summarize(state: State, viewer: Viewer, name: Str) -> Group {
  claim result.name == name and is_true_summary(result, state, viewer)

  id = defaults.default_id(state, viewer, name)
  stored = state.entries.get(viewer.key(name, id)) else panic("the default has no row")
  choices = access.choices(state, viewer, name)
  Group {
    name,
    entry_count: access.group_size(state, viewer, name),
    default_entry: Listed {
      ..Listed(id, access.read_entry(viewer, stored), choices),
      is_default: true,
    },
    pinned: choices.pinned,
    blocked: choices.blocked.keys(),
    candidates: choices.allows_candidates,
  }
}

data Listing is Json { group: Text, entries: List<Listed> }

fn list_entries(caller: SignedIn<Text>, request: Request, group: Str) -> Response {
  read_as_json(request, state => listing_of(state, access.viewer_for(caller), group))
}

fn listing_of(state: State, viewer: Viewer, group: Str) -> Listing {
  claim succeeds == viewer.has_group(state, group)
  claim if succeeds {
    result.group == group and lists_each_once(result.entries, state, viewer, group)
  }

  claim if succeeds {
    every i in 0..result.entries.size {
      every j in 0..i { listing.belongs_before(result.entries[j], result.entries[i]) }
    }
  }

  claim if succeeds {
    every entry in result.entries {
      entry.is_default == defaults.is_default(state, viewer, group, entry.id)
    }
  }

  claim if succeeds and defaults.is_sound(state, viewer, group) {
    any entry in result.entries { entry.is_default }
  }

  access.refuse_if_no_group(state, viewer, group)
  entries = entries_in(state, viewer, group)
  choices = access.choices(state, viewer, group)
  prove if defaults.is_sound(state, viewer, group) {
    any entry in entries { listing.is_allowed(entry, choices) }
  }

  Listing { group, entries: listing.arrange(entries, choices) }
}

// Returns the group's ids in the listing's order. `guess` can't change the answer, but the nearer
// it is to that, the fewer releases are compared.
pub fn listed_ids(state: State, viewer: Viewer, group: Str, guess: [Text] = []) -> List<Text> {
  claim result.size == viewer.count(state, group)
  claim every id in result { viewer.stored(state, group, id) is not none }
  claim every id: Text {
    if viewer.stored(state, group, id) is not none { result.has(id) }
  }

  claim every i in 0..result.size {
    every j in 0..i {
      result[j] != result[i] and viewer.lists_before(state, group, result[j], result[i])
    }
  }

  var places = Map<Text, Int>()
  for place, id in guess { places[id] = place }

  var entries = entries_in(state, viewer, group)
  entries.sort_by_int(entry => places.get(entry.id) else guess.size)
  in_order = arranged(entries, state, viewer, group)
  ids = in_order.map(entry => entry.id)
  prove every entry in in_order { ids.has(entry.id) }
  prove every i in 0..ids.size {
    ids[i] == in_order[i].id and in_order[i].release == viewer.release_of(state, group, ids[i])
  }

  ids
}

fn arranged(take entries: List<Listed>, state: State, viewer: Viewer, group: Str) -> List<Listed> {
  proved require lists_each_once(entries, state, viewer, group)
  claim result.size == (old entries).size and lists_each_once(result, state, viewer, group)
  claim every i in 0..result.size {
    every j in 0..i { listing.belongs_before(result[j], result[i]) }
  }

  listing.arrange(entries, access.choices(state, viewer, group))
}

fn entries_in(state: State, viewer: Viewer, group: Str) -> List<Listed> {
  claim lists_each_once(result, state, viewer, group)
  claim result.strictly_sorted((a, b) => a.id < b.id)
    and every entry in result { not entry.is_default }
  claim result.size == viewer.count(state, group)

  rows = state.entries.all().under((viewer.owner(), group)).to_list()
  prove every (key, _) in rows { key.0 == viewer.owner() and key.1 == group }
  prove every i in 0..rows.size {
    every j in 0..i { rows[j].0 < rows[i].0 }
  }

  prove every i in 0..rows.size {
    every j in 0..i { rows[j].0.2 != rows[i].0.2 }
  }

  choices = access.choices(state, viewer, group)
  rows.map((((_, _, id), stored)) => Listed(id, access.read_entry(viewer, stored), choices))
}

spec fn is_true_summary(group: Group, state: State, viewer: Viewer) -> Bool {
  choices = viewer.chosen(state, group.name)
  group.entry_count == viewer.count(state, group.name)
    and group.default_entry.is_default
    and is_as_stored(group.default_entry, state, viewer, group.name)
    and defaults.is_default(state, viewer, group.name, group.default_entry.id)
    and group.pinned == choices.pinned
    and group.blocked == choices.blocked.keys()
    and group.candidates == choices.allows_candidates
}

// The list has each of the viewer's entries in this group once, and nothing else.
spec fn lists_each_once(entries: [Listed], state: State, viewer: Viewer, group: Text) -> Bool {
  (every listed in entries { is_as_stored(listed, state, viewer, group) })
    and (every id: Text {
      if viewer.stored(state, group, id) is not none {
        any listed in entries { listed.id == id }
      }
    })
    and entries.all_distinct(listed => listed.id)
}

spec fn is_as_stored(listed: Listed, state: State, viewer: Viewer, group: Text) -> Bool {
  viewer.stored(state, group, listed.id) is some(entry)
    and listed.release == entry.description.release
    and listed.title == entry.description.title
    and listed.kernel == entry.description.kernel
    and listed.options == entry.description.options
    and listed.sha256 == entry.file.sha256
    and listed.uploaded_at == entry.uploaded_at
    and listed.is_blocked == viewer.chosen(state, group).blocked.has(listed.release)
}
