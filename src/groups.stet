// The routes that list what each group of machines can boot.
part proofs/groups_privacy

import error
import json { Json }
import server/attachments { File }
import server/http { Request, Response, SignedIn }
import server/verbs { Verbs }
import ./access { Viewer }
import ./defaults
import ./keys
import ./listing { Listed }
import ./release
import ./state { database, Entry, EntryKey, GroupKey, State }

pub fn add_routes(edit router: http.Router<Text>) {
  router.with(keys.accepted, routes => {
    routes.read("GET /groups/:group/entries", list_entries)

    // The longest list of groups, with every block in it, needs a little over the usual 256 MiB.
    routes.with(http.Options { memory: 320 << 20 }, roomy => roomy.read("GET /groups", list_groups))
  })
}

// A list can be over 100 MB of JSON. So it's encoded inside the read, which takes turns with other
// requests, and may go on past the CPU limit that would stop a handler.
fn read_as_json<T: Json>(
  request: Request,
  list: pure fn(State) -> T fails error.Error,
) -> Response {
  database.read(request, state => http.json_of(200, list(state)))
}

pub data Group {
  name: Text,
  entry_count: Int,
  default_entry: Listed,
  pinned: Text?,
  blocked: List<Text>,
  candidates: Bool,
}

pub Group is Json { writes_null = true }

data Groups is Json { groups: List<Group> }

fn list_groups(caller: SignedIn<Text>, request: Request) -> Response {
  read_as_json(request, state => groups_of(state, access.viewer_for(caller)))
}

fn groups_of(state: State, viewer: Viewer) -> Groups {
  claim every group in result.groups { is_true_summary(group, state, viewer) }
  claim every name: Text {
    if viewer.has_group(state, name) {
      any group in result.groups { group.name == name }
    }
  }

  claim every i in 0..result.groups.size {
    every j in 0..i { result.groups[j].name < result.groups[i].name }
  }

  Groups { groups: group_names(state, viewer).map(name => summarize(state, viewer, name)) }
}

fn group_names(state: State, viewer: Viewer) -> List<Text> {
  claim every name in result { viewer.has_group(state, name) }
  claim every name: Text {
    if viewer.has_group(state, name) { result.has(name) }
  }

  claim every i in 0..result.size {
    every j in 0..i { result[j] < result[i] }
  }

  keys = state.entries.keys_in(:under(viewer.owner()))
  var names = keys.map(((_, group, _)) => group)
  prove every i in 1..names.size { names[i - 1] <= names[i] }
  names.dedup()
  names
}

pub fn summarize(state: State, viewer: Viewer, name: Str) -> Group {
  claim result.name == name and is_true_summary(result, state, viewer)

  id = defaults.default_id(state, viewer, name)
  stored = state.entries.get(viewer.key(name, id)) else panic("the default has no row")
  choices = access.choices(state, viewer, name)
  Group {
    name,
    entry_count: access.group_size(state, viewer, name),
    default_entry: Listed {
      ..Listed(id, access.read_entry(viewer, stored), choices),
      is_default: true,
    },
    pinned: choices.pinned,
    blocked: choices.blocked.keys(),
    candidates: choices.allows_candidates,
  }
}

data Listing is Json { group: Text, entries: List<Listed> }

fn list_entries(caller: SignedIn<Text>, request: Request, group: Str) -> Response {
  read_as_json(request, state => listing_of(state, access.viewer_for(caller), group))
}

fn listing_of(state: State, viewer: Viewer, group: Str) -> Listing {
  claim succeeds == viewer.has_group(state, group)
  claim if succeeds {
    result.group == group and listing.lists_each_once(result.entries, state, viewer, group)
  }

  claim if succeeds {
    every i in 0..result.entries.size {
      every j in 0..i { listing.belongs_before(result.entries[j], result.entries[i]) }
    }
  }

  claim if succeeds {
    every entry in result.entries {
      entry.is_default == defaults.is_default(state, viewer, group, entry.id)
    }
  }

  claim if succeeds and defaults.is_sound(state, viewer, group) {
    any entry in result.entries { entry.is_default }
  }

  access.refuse_if_no_group(state, viewer, group)
  entries = listing.entries_in(state, viewer, group)
  choices = access.choices(state, viewer, group)
  prove if defaults.is_sound(state, viewer, group) {
    any entry in entries { listing.is_allowed(entry, choices) }
  }

  Listing { group, entries: listing.arrange(entries, choices) }
}

spec fn is_true_summary(group: Group, state: State, viewer: Viewer) -> Bool {
  choices = viewer.chosen(state, group.name)
  group.entry_count == viewer.count(state, group.name)
    and group.default_entry.is_default
    and listing.is_as_stored(group.default_entry, state, viewer, group.name)
    and defaults.is_default(state, viewer, group.name, group.default_entry.id)
    and group.pinned == choices.pinned
    and group.blocked == choices.blocked.keys()
    and group.candidates == choices.allows_candidates
}
