# Notes

## Open questions about the spec

None.

## Rules that must always hold

1. Any two releases have one order, which never goes in a circle, and only identical ones tie. In
   it, 5.10 is newer than 5.9, however long the numbers are, and 6.1-rc3 is older than 6.1.
2. A group's listing shows each of my entries once, newest first, whatever I've chosen.
3. No upload is accepted unless it has a kernel path, gives no key twice, and has a release that
   starts with a digit and is visible ASCII with no `#`. I'm told which line is wrong.
4. Whenever my upload gets 200 or 201, I can get that same file back, even after a crash, and an
   entry's id never comes to stand for other bytes.
5. Nobody else can see or change my catalog. A key that I revoked can do nothing, and nor can any
   password, session or key from before I changed my password, even after a restart.
6. My password, sessions and keys never reach the log, even if I send one in the wrong place.
7. My account is never deleted without my password.
8. Every group has exactly one default, the same whichever route I ask, and its release is never one
   that I've blocked. An entry that I've pinned stays stored and stays the default, even after a
   crash, until I move or lift the pin, or delete my account.
9. A prune never removes or changes a group's default or its newest N entries, leaves no others, and
   changes nothing in another group. It happens whole or not at all, even if the server crashes.

## Other rules

Releases:

- Releases that differ only in how a candidate's mark is spelled go by their bytes.
- A suffix of text isn't as new as a further number, so 6.1-generic is older than 6.1.1. Two pieces
  of text go by their bytes.

Files:

- The Boot Loader Specification's `version` and `linux` aren't taken for `release` and `kernel`.
- A line ends in LF or CR LF. A tab is the only control character that it may have, even if it's a
  comment, and U+0080 to U+009F count as control characters.
- A `#` after a key is part of the value, so a release's line can't end in a comment.
- A key has only a-z, 0-9, `-` and `_`, so `Release 6.1` and `release=6.1` are refused. Unknown
  keys, such as `initrd`, are kept only in the original file, and can't be repeated either.
- A missing title or options is listed as null, and one with no value as `""`.
- The default's file is sent under its entry's own name, which is the id and `.conf`.
- If a fault stops a file that's no longer needed from being deleted, it's deleted at the next
  start. But if the power fails in the middle of an upload, its file may stay on disk for good, with
  no entry.
- A new entry gets 507 once the memory in use is within 140 MiB of 70% of the memory limit. Below
  about 1 GB, that margin is a seventh of the limit. A 400, or the 409 for a full group or account,
  comes first.

Groups:

- A group's name has 1 to 100 ASCII letters, digits, `.`, `-` or `_`, and doesn't start with a dot.
  Names are case-sensitive, and are listed by their bytes, so `10` is before `9`.
- A group may have one release twice, if the files differ. The later upload is listed first. To go
  back to the earlier one, pin it or remove the later one.
- A block is on a release's exact text, so one on 6.1 doesn't cover 6.01, 6.1.0 or 6.1-1.
- A release that's blocked in two groups counts as two of the account's blocks, and a block still
  counts once its entries are removed.
- The body of a choice or a prune is JSON, and any other field in it is ignored.
- A prune takes `2.0` for a `keep` of 2, but a number with an exponent, such as `2e0`, gets 400.

Accounts:

- Each account is one fleet, with groups of its own.
- A new password may be the old one, which then still works. The sessions and keys end all the same.
- Making a key needs the password. The entries that a key uploaded outlast it.
- An account has at most 100 keys, which don't expire, and 20 sessions, which last 30 days.
- The log gets the id of each removed or pruned entry and each revoked key, just after the change is
  saved.
- An upload that's still being sent when its key is revoked gets 401, or if it took some seconds
  503, and then its retry gets 401.
