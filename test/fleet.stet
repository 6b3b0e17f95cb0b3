// When a whole fleet boots at once, each machine gets its group's default at the first try.
import exec
import net
import settings
import web
import ./built_server {
  Choice, entries_of, fill_group, kill_and_restart, long_options, max_blocks, max_group_size,
  new_key, sign_up, start, stop, timed,
}

const fleet_size = 1_000

// These releases are short, so a choice or a listing gets no more time than any other request.
const usual_wait = 10s

// With its number this has up to 100 bytes, and each dot is a part that has to be compared.
const slowest_prefix = "6{".".repeat(95)}"

// A full group, whose releases are `prefix` and then a number from 1 up.
data FullGroup {
  owner: read web.Client,
  key: Text,
  name: Text,
  prefix: Text = "6.",
  options: Text = "",
}

fn FullGroup.release(self, number: Int) -> Text { "{@prefix}{number}" }

fn FullGroup.file(self, number: Int) -> Text { "release {@release(number)}\nkernel /k\n{@options}" }

fn FullGroup.fill(self) { fill_group(@owner, @name, i => @file(i + 1)) }

// Returns the whole reply, with its headers.
fn read_reply(connection: net.Conn) -> List<u8> {
  var reply = List<u8>()
  while connection.next() is some(bytes) { reply.extend(bytes) }
  reply
}

// The machines are spread over the groups, and each has to get the file with this number. They all
// connect before any of them asks, so that their requests come together.
fn boot(groups: [FullGroup], number: Int) {
  port = settings.port("PORT") else panic("PORT isn't set")
  var machines = List<net.Conn>()
  for _ in 0..fleet_size { machines.push(net.connect("127.0.0.1", port)) }

  for index, machine in machines {
    group = groups[index % groups.size]
    headers = "host: 127.0.0.1\r\nauthorization: Bearer {group.key}\r\nconnection: close"
    machine.add("GET /groups/{group.name}/default/file HTTP/1.1\r\n{headers}\r\n\r\n")
  }

  var unbooted = 0
  for index, machine in machines {
    reply = read_reply(machine)
    file = groups[index % groups.size].file(number)
    if not (reply.starts_with("HTTP/1.1 200") and reply.ends_with("\r\n\r\n{file}")) {
      unbooted += 1
    }
  }

  if unbooted > 0 { panic("{unbooted} machines didn't get their default's file") }
}

fn FullGroup.choose(self, choice: Choice) {
  _ = built_server.choose(@owner, @name, choice, usual_wait)
}

fn FullGroup.pin_oldest(self) {
  @choose(:pin(entries_of(@owner, @name, usual_wait)[max_group_size - 1].id))
}

fn boot_with_each_choice(group: FullGroup) {
  boot([group], max_group_size)
  group.choose(:block(group.release(max_group_size)))
  boot([group], max_group_size - 1)
  group.choose(:unblock(group.release(max_group_size)))
  group.pin_oldest()
  boot([group], 1)
}

fn check_ordinary_groups(url: Url) {
  var server = start()
  (owner, _) = sign_up(url, "ann")
  key = new_key(owner)
  groups = [
    FullGroup { owner, key, name: "nightly" },
    FullGroup { owner, key, name: "wordy", options: long_options },
  ]
  for group in groups {
    group.fill()
    timed(group.name, () => boot_with_each_choice(group))
  }

  server = kill_and_restart(server)
  for group in groups {
    boot([group], 1)
    group.choose(:unpin)
    timed("{group.name} after a restart", () => boot_with_each_choice(group))
  }

  stop(server)
}

// These are the most that README.md promises a fleet, and the server has just one core for them.
fn check_costliest_groups(url: Url) {
  server = start([exec.EnvVar { name: "STET_CORES", value: "1" }])
  owners = List.filled_by(4, index => sign_up(url, "owner{index}").0)
  var groups = List<FullGroup>()
  for owner in owners {
    key = new_key(owner)
    for index in 0..5 {
      options = if groups.is_empty() { long_options } else { "" }
      groups.push(FullGroup { owner, key, name: "{index}", prefix: slowest_prefix, options })
    }
  }

  for group in groups { group.fill() }
  timed("many groups at once", () => boot(groups, max_group_size))

  groups[0].choose(:allow_candidates(false))
  timed("no candidates", () => boot(groups[..1], max_group_size))

  for number in 1..=max_blocks { groups[0].choose(:block(groups[0].release(number))) }
  timed("most blocks", () => boot(groups[..1], max_group_size))
  stop(server)
}

fn main() {
  url = settings.url("URL") else panic("URL isn't set")
  check_ordinary_groups(url)
  check_costliest_groups(url)
}
