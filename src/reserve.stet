// The memory that uploads have to leave for other requests. The store would take entries until
// there's too little left to list a group, or to prune one and so make room.
import error
import runtime
import server/config

// This is enough to list or prune the costliest group.
const full_reserve = 140 << 20

// The full reserve is about a seventh of 1 GB, which is the least memory for which README.md
// promises that the rest keeps working. A smaller server keeps that same share, since with the full
// reserve it might take no entries at all.
const limit_per_reserve = 7

// How much memory is free.
pub type Level = above_reserve | down_to_reserve

// Call this before a change begins. The store may run a change more than once, and so doesn't let
// one ask the runtime anything. Uploads that are under way together may go a little past the mark.
pub fn level() -> Level {
  limit = runtime.read(:memory_limit) else return :above_reserve
  reserve = min(full_reserve, limit / limit_per_reserve)
  if config.has_memory_for_growth(reserve) { :above_reserve } else { :down_to_reserve }
}

// A client gets the same from the store, when that's full.
pub fn no_room() -> error.Error {
  full = error.new(507, "the memory that's left is kept for other requests", code: "memory")
  error.with_client_message(full, "there's no room to save it")
}
