# Notes

## Open questions about the spec

None.

## Rules that must always hold

1. Any two releases have one order, which never goes in a circle, and only identical ones tie.
2. 5.10 is newer than 5.9, however long the numbers are, and 6.1-rc3 is older than 6.1.
3. A group's listing shows each of my entries once, newest first, whatever I've chosen.
4. No upload is accepted unless it has a kernel path and a release that starts with a digit, and
   gives no key twice, and I'm told which line is wrong.
5. Whenever my upload gets 200 or 201, I can get that same file back, even after a crash, and an
   entry's id never comes to stand for other bytes.
6. Nobody else can see or change my catalog, and a key that I revoked can do nothing.
7. My password, sessions and keys never reach the log, even if I send one in the wrong place.
8. Once I've changed my password, no password, session or key from before can do anything, even
   after a restart.
9. Every group has exactly one default, the same whichever route I ask, and its release is never one
   that I've blocked.
10. An entry that I've pinned stays stored and stays the default, even after a crash, until I move
    or lift the pin, or delete my account.
11. A prune never removes or changes a group's default or its newest N entries, and leaves no
    others. It changes nothing in another group.
12. A prune happens whole or not at all, even if the server crashes.
13. My account is never deleted without my password.
14. No upload is accepted whose release has a `#`, or anything but visible ASCII.

## Other rules

- The keys are `title`, `release`, `kernel` and `options`. The Boot Loader Specification's `version`
  and `linux` aren't taken in their place.
- More leading zeros are older, and they decide where they stand: 5.01 is older than 5.1, and so
  5.01.9 is older than 5.1.2.
- A missing `.0` isn't filled in, so 6.1 is older than both 6.1.0 and 6.1.0-rc3.
- A candidate's mark is the whole word `rc`, in either case, alone or after `-`, `.`, `_` or `~`. So
  6.1rc3 and 6.1~rc3 are candidates, and 6.1-rcu isn't. Releases that differ only in how the mark is
  spelled go by their bytes.
- Any other suffix makes a release newer, but not as new as a further number: 6.1, then
  6.1-generic, then 6.1.1. Other text goes by its bytes.
- After its first digit, a release needn't look like a version.
- A kernel path is any value that isn't empty.
- A missing release or kernel has no line number, so its refusal names the line by its key.
- A file is UTF-8 with no control characters but tabs, and U+0080 to U+009F count as those.
  U+2028 and U+2029 are refused too, even in a comment. Its lines end in LF or CR LF. A `#` after a
  key is part of the value, so a release's line can't end in a comment.
- A key has only a-z, 0-9, `-` and `_`, so `Release 6.1` and `release=6.1` are refused. Unknown
  keys, such as `initrd`, are kept only in the original file, and can't be repeated either.
- A missing title or options is listed as null.
- A group may have one release twice, if the files differ. The later upload is listed first.
- Uploading a file that the group already has doesn't change its place, even among entries of the
  same release. To go back to an earlier entry, pin it or remove the later ones.
- An upload mends only its own group's copy of the file. An old entry whose file would now be
  refused can't be mended.
- Where candidates aren't allowed, a mark anywhere in a release counts, as in 6.1.0-0.rc3.fc38.
- A block is on a release's exact text, so one on 6.1 doesn't cover 6.01, 6.1.0 or 6.1-1.
- Unblocking a release that isn't blocked gets 200, even if the group never had it.
- A release that's blocked in two groups counts as two of the account's blocks, and a block still
  counts once its entries are removed.
- The body of a choice or a prune is JSON, and any other field in it is ignored.
- A prune takes `2.0` for a `keep` of 2, but a number with an exponent, such as `2e0`, gets 400.
- The default's file is sent under its entry's own name, which is the id and `.conf`.
- A group's name has 1 to 100 ASCII letters, digits, `.`, `-` or `_`, doesn't start with a dot, and
  is case-sensitive. A group begins with its first entry, and gets 404 once it has none.
- A file is deleted with its entry, and no extra one is kept for a refused or repeated upload. If a
  fault gets in the way of that, it's deleted at the next start. But if the power fails in the
  middle of an upload, its file may stay on disk for good, with no entry.
- An upload to a full group or account gets 409, and nothing is dropped to make room.
- A new entry gets 507 once the memory in use is within 140 MiB of 70% of the memory limit. Below
  about 1 GB, that margin is a seventh of the limit. A 400, or the 409 for a full group or account,
  comes first.
- Each account is one fleet, with groups of its own.
- `SIGNUP` takes just the words `open` and `closed`, so `Closed` or an empty value stops the server
  from starting.
- A new password may be the old one, which then still works. The sessions and keys end all the same.
- Making a key needs the password. A key works for all of its account's groups, and the entries that
  it uploaded stay when it's revoked.
- An account has at most 100 keys, which don't expire, and 20 sessions, which last 30 days.
- The log gets the id of each removed or pruned entry and each revoked key, just after the change is
  saved.
- An upload that's still being sent when its key is revoked isn't stored. It gets 401, or if it took
  some seconds 503, and then its retry gets 401.
