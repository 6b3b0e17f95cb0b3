// The stored data, and the rules that every change to it follows.
import codec
import sha256
import server/attachments
import server/private_rows { Private }
import server/saved_state { Tx }
import server/store
import ./access
import ./defaults
import ./entry_file { Description }
import ./release { is_candidate }

pub const max_file_bytes = 8_192

// A listing is sent whole, and a member's entries are removed in one change, so both are limited.
pub const max_group_entries = 2_000
const max_member_entries = 10_000

const max_member_blocks = 1_000

const group_letters = ascii_set_where(c => c is 'a'..='z' | 'A'..='Z' | '0'..='9' | '-' | '_' | '.')

// A group's name is part of a path, so it can't be "." or "..", or need escaping.
pub type GroupName = Text
  where 1 <= it.size <= 100 and it.skip(0, group_letters) == it.size and not it.starts_with(".")

// Other modules can't change an entry, and can only make one with `new` or `with_copy`.
pub type Entry {
  pub readonly description: Description,
  pub readonly file: attachments.File,
  pub readonly uploaded_at: Moment,
}
  claim @description.release != ""

pub Entry is store.Row

// `content` is the bytes that `file` holds. A proof can't look in a file, so that's checked by
// hash.
pub fn Entry.new(
  content: [u8],
  take description: Description,
  take file: attachments.File,
  uploaded_at: Moment,
) -> Entry {
  proved require entry_file.says(content, description)
  require file.sha256 == codec.hex(sha256.sha256(content))

  // Machines must be able to boot a new entry, and it has to rank by its version number. These
  // aren't claims on the type, since entries that were stored without them are kept.
  proved require description.kernel is some(path) and path != ""
  proved require description.release.bytes is ['0'..='9', ..]

  // A block goes by a release's exact text, so a comment or a character that can't be seen would
  // get past it.
  proved require every byte in description.release.bytes { ' ' < byte < 0x7f and byte != '#' }

  Entry { description, file, uploaded_at }
}

// Returns the entry with another stored copy of its file.
pub fn Entry.with_copy(self, take file: attachments.File) -> Entry {
  require file.sha256 == @file.sha256

  Entry { ..self, file }
}

// True if the two differ at most in which copy of the file they hold.
pub fn Entry.is_same_as(self, other: Entry) -> Bool {
  Entry { description, file, uploaded_at } = other  // A new field has to be listed here.
  @description == description and @file.sha256 == file.sha256 and @uploaded_at == uploaded_at
}

// An entry's owner, group and id. Ids rise in the order of upload.
pub type EntryKey = (Text, Text, Text)

// `content` finds an entry by its owner, its group and its file's SHA-256.
pub data EntryIndexes { content: store.Index<(Text, Text, Text)> }

pub EntryIndexes is store.Indexes<EntryKey, Private<Entry>> {
  fn add_keys(edit self, key: EntryKey, stored: Private<Entry>) {
    (owner, group, _) = key
    @content.add_unique((owner, group, stored.read_for_index(@content).file.sha256))
  }
}

// What a member has chosen for one group. A group with no row has these defaults.
pub data Choices {
  pinned: Text? = none,  // An entry's id.
  // These releases are kept newest first, since sorting long ones takes too long for a change.
  blocked: Set<Text> = Set(),
  allows_candidates: Bool = true,
}

// The group's default is the first entry in its listing that this allows.
pub fn Choices.allows(self, id: Str, release: Str) -> Bool {
  if @blocked.has(release) { return false }
  if @pinned is some(pinned) { return id == pinned }
  @allows_candidates or not is_candidate(release)
}

// A group's owner and name.
pub type GroupKey = (Text, Text)

// `blocks` totals each owner's blocks.
pub data ChoicesIndexes { blocks: store.Index<Text> }

pub ChoicesIndexes is store.Indexes<GroupKey, Private<Choices>> {
  fn add_keys(edit self, key: GroupKey, stored: Private<Choices>) {
    (owner, _) = key
    @blocks.add_amount(owner, stored.read_for_index(@blocks).blocked.size)
  }
}

pub type State {
  pub entries: store.Table<EntryKey, Private<Entry>, store.InMemory, EntryIndexes> = store.Table(),
  pub choices: store.Table<GroupKey, Private<Choices>, store.InMemory, ChoicesIndexes> =
    store.Table(),
}

pub State is store.Tables

pub const database = saved_state.Database<State>.new()

// Deletes a removed member's choices and entries, and with them their files. The library calls it
// as that member.
pub fn State.remove_member(edit self, edit tx: Tx, _member_id: Str) {
  State { entries: _, choices: _ } = self  // A new table won't compile until it's listed here.
  _ = @entries.remove_range(:under(tx.user_id))
  _ = @choices.remove_range(:under(tx.user_id))
}

// Looking for a default may read a whole group, so it's done once, however many entries it lost.
fn groups_with_removals(before: State, after: State) -> Set<Text> {
  var changed = List<EntryKey>()
  _ = after.entries.all_changes(before.entries, (key, _, _) => {
    changed.push(key)
    true
  })

  removed = changed.filter(key => before.entries.has(key) and not after.entries.has(key))
  Set.of(removed.map(((_, group, _)) => group))
}

pub State is saved_state.Stored {
  keeps_members = true
  keeps_files = true

  // This runs after every change. If a rule is broken, nothing is saved.
  fn rules(before: State, after: State, edit tx: Tx) {
    State { entries, choices } = after  // A new table won't compile until it's listed here.

    only_own = entries.all_changes(before.entries, ((owner, _, _), _, _) => owner == tx.user_id)
    kept_only_own = tx.keeps_rule("a member can change only their own entries", only_own)
    proved require kept_only_own

    // An entry's owner decides who can read it.
    true_owner = entries.all_new_values(before.entries, row => row.owner, id => id == tx.user_id)
    kept_true_owner = tx.keeps_rule("an entry belongs to the member who uploaded it", true_owner)
    proved require kept_true_owner

    // So an id stands for one file for as long as its entry is there.
    writer = access.writer_for(tx)
    only_mended = entries.all_changes(before.entries, (_, old_row, new_row) => {
      match (old_row, new_row) {
        (some(was), some(now)) => access.is_same_entry(writer, was, now)
        else => true
      }
    })

    kept_only_mended = tx.keeps_rule("only an entry's stored copy can be replaced", only_mended)
    proved require kept_only_mended

    own_choices = choices.all_changes(before.choices, ((owner, _), _, row) => {
      owner == tx.user_id and (row?.owner else owner) == owner
    })

    kept_own_choices = tx.keeps_rule("a member can change only their own choices", own_choices)
    proved require kept_own_choices

    // A choice or a removal could take a group's default away, but an upload can't.
    has_default = choices.all_changes(before.choices, ((_, group), _, _) => {
      defaults.choices_leave_a_default(after, writer, group)
    })
      and groups_with_removals(before, after)
        .all(group => defaults.choices_leave_a_default(after, writer, group))

    kept_has_default = tx.keeps_rule("a group that has choices has a default", has_default)
    proved require kept_has_default

    // That rule only looks at what has changed. This shows that no other group loses its default.
    if not tx.skips_proof {
      proved require every group: Text {
        if defaults.is_sound(before, writer, group) { defaults.is_sound(after, writer, group) }
      }
    }

    // A request may break these three. They have messages, so it then gets 409, and not 500.
    group_has_room = entries.all_changes(before.entries, ((owner, group, _), old_row, _) => {
      old_row is not none or entries.count_under((owner, group)) <= max_group_entries
    })

    tx.guard_rule(
      "a group's entries are limited",
      group_has_room,
      message: "This group is full. Remove some of its entries first.",
    )

    count = entries.count_under(tx.user_id)
    tx.guard_rule(
      "a member's entries are limited",
      count <= max_member_entries or count <= before.entries.count_under(tx.user_id),
      message: "Your catalog is full. Remove some of its entries first.",
    )

    tx.guard_rule(
      "a member's blocks are limited",
      choices.sum_by(it => it.blocks, tx.user_id) <= max_member_blocks,
      message: "You have as many blocks as an account may. Lift some of them first.",
    )
  }
}
