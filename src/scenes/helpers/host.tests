// What a scene can do to the server's machine, and see on its disk.
import server/scenarios {
  count_files_containing, kill, main_host, power_loss, read_file_bytes, remove_file, send_sigterm,
  write_file,
}

pub type Stop = crash | power_cut | shutdown

pub fn stop_server(stop: Stop) {
  match stop {
    :crash => kill()
    :power_cut => power_loss()
    :shutdown => send_sigterm()
  }
}

// Returns the paths of the entries' stored copies. The library's own names there start with a dash.
pub fn stored_copies() -> List<Text> {
  paths = main_host().edit_disk(disk => disk.files.keys())
  paths.filter(path => path.starts_with("data/blobs/") and not path.contains("/-")).sorted()
}

// The store never holds a file's comments, so only the file itself has this text.
pub fn copies_on_disk(comment: Str) -> Int { count_files_containing("# {comment}\n") }

// A number picks a place in the copy, which ends with the library's checksum.
pub type Damage = change_byte(u8) | cut_short(u8) | add_byte | lose

pub fn Damage.apply(self, path: Str) {
  var bytes = read_file_bytes(path) else panic("there's no such copy")
  match self {
    :change_byte(n) => bytes[n % bytes.size] ^= 1
    :cut_short(n) => bytes.truncate(n % bytes.size)
    :add_byte => bytes.push(0)
    :lose => return remove_file(path)
  }

  write_file(path, bytes)
}
