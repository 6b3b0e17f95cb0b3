# Reviews

## 2027-01-07, at d2c402b

No bug was found.

### What was tried

All of it was on the built server.

- **Order and files:** real distributions' releases, and 1,517 random ones against a separately
  written order. Byte order marks, CR LF, odd Unicode, files of 8,192 and 8,193 bytes, and odd group
  names, forms and values of `keep`.
- **Rules that meet:** 6,000 random uploads, removals, prunes and choices against a separately
  written model, with 20 kills. Then 16 callers at once on one group, with 6 kills.
- **Pruning:** a full group killed at nine moments, ten prunes of five full groups at once, full
  groups of 8 KiB releases (under 3 s), and data from the earlier rules for files. The ids in the
  replies, the log and the files on disk agreed.
- **Downloads:** conditional and range requests across a change of default, and 500 machines
  fetching at once. A copy that was cut short, changed, lost, swapped or replaced by a link got 503,
  and sending the file again mended it.
- **Storage:** a journal that had lost a file, or most of one, stopped the server from starting, as
  did a second server on the same folder. Power cuts and a full disk weren't tried.
- **Access:** a stranger, another member and a key on the session's routes, requests repeated with
  an `Idempotency-Key`, secrets in paths, headers and bodies, a change of password and then a kill,
  and joining under a deleted account's name.

### For the owner to decide

Each of these was seen, and looks deliberate, but could hurt a user. The worst are first.

1. **A machine's key can change what the whole fleet boots.** The key that fetches `default/file`
   can also upload a higher release to any group, which becomes its default unless there's a pin.
   Should there be keys that only read, or that are for one group?
2. **A wrong password can delete an account.** For ten minutes after logging in, `DELETE /me` doesn't
   look at the password, so one with a wrong password got 204 and the catalog was gone. Later it
   needs the right one. Neither README.md nor NOTES.md says so. Should it always be needed?
3. **Some pre-releases become the default over their final release.** A group with 6.1 boots
   6.1.0-rc3 or 6.1+rc3 if it has one, though both count as candidates. It boots 6.1-beta1 or
   6.1-pre1 even where candidates aren't allowed. Should any of those be older than 6.1?
4. **Going back by uploading gets 200, and doesn't go back.** Send 6.1 with `kernel /good`, 6.1 with
   `kernel /bad`, and then the first file again. The group still boots `/bad`, and the reply doesn't
   say so. Should it say whether the entry is the default?
5. **A blocked kernel can come back.** With 6.2 blocked, a file with `release 6.2 # rebuilt` became
   the default. So did plain 6.2, once the group had been emptied and it was sent again. Should a
   block outlast its group, and should a release with a space or a `#` be refused?
6. **A prune can remove every kernel to fall back on.** With 6.1 to 6.4, and 6.4 blocked,
   `{"keep": 2}` leaves 6.3 as the only one that may boot, so blocking 6.3 then gets 409
   `no_default`. Should blocked entries count among the N?
7. **A full group that's pinned to its oldest entry can't be pruned.** `keep` 10 and 1,999 get 409,
   2,000 removes nothing, and uploads still get 409. This is NOTES.md's open question.
8. **An entry from the earlier rules can be the default with no kernel.** With test/old_data,
   `default/file` for `old` sends just `release 6.2`, and `{"keep": 1}` removes the entries that do
   have a kernel. Should such an entry be passed over?

## 2027-01-07, at d59397f

No bug was found. This review looked where the first didn't. Cases 9 and 10 come nearest, and aren't
counted because they're the server library's way of holding off callers.

### What was tried

All of it was on the built server, on a machine with four cores.

- **Forms and bodies:** a form cut short at every byte, a client that hangs up at every byte, a
  chunked form, the file before the group, the group twice, odd file names, transfer encodings, and
  a file with text like the boundary. `keep` given twice, nested, over 2^64, and in the query.
- **Writes that fail:** under a limit on file size, an upload, a mending, a block, a prune and a
  revocation each got 507 and changed nothing. Reads went on, and an upload worked once the limit
  was lifted. A real full disk and power cuts still haven't been tried.
- **The data folder:** a bit flipped at 135 places in the journal either stopped the start or
  changed nothing. Also an older journal, a lost one, and `blobs` lost or linked by `MORE_DATA`.
- **Accounts:** names that differ by case or look alike, a missing, null or empty password for a key
  or a new password, the 101st key, the 21st session, and a logout and then a kill. An account of
  1,503 entries was deleted and the server killed at once, and the restart deleted just its files.
- **Load and memory:** up to 3,000 fetches at once from groups of 10 to 2,000 entries, another
  member's requests during 300 of the costliest fetches, and servers filled to 128 MB, 256 MB and
  1 GB. With 1 GB, a `GET /groups` of 184 MB worked, as README.md says.

### For the owner to decide

These are in addition to the eight above. Each was seen, and the worst are first.

9. **When a fleet boots at once from a large group, many machines get no file.** Upload 6.1 to
   6.2000 to one group, each with just `kernel /k`. Open 500 connections, and then ask for
   `default/file` on all of them. About 190 got 504 "the request took too long" within 0.11 s, with
   no `Retry-After`, and so did about 670 of 1,000. It began between 200 and 300 callers, and at
   about 1,000 ordinary entries, and a pin didn't help. All of 3,000 got the file from a group of
   365, or by its id from a full group. Callers that connected as they went lost at most 3 in 1,000.
   README.md warns of this only for "very long lists", and its `curl -f` doesn't retry. Should this
   route bear a whole fleet whatever the group's size, or should README.md tell machines to retry?
10. **Once memory is full, a bad kernel can't be blocked, and the largest groups can't be booted or
    pruned.** With `STET_MEMORY=1G`, eight accounts sent files with 8,000 bytes of options, 2,000 to
    a group, until uploads got 507. A ninth member's block then got 507 too. A full group of those
    files got 503 for `default/file` and its listing, and 500 `unsure` for `{"keep": 10}`, which
    would have made room. A restart didn't help, but more memory did. A full group of ordinary files
    could still be fetched and pruned. README.md says that strangers can fill the memory, but not
    what stops. Should uploads be refused sooner, so that these keep working?
11. **A file that was cut short before its upload becomes the default.** Send 6.1 with
    `kernel /vmlinuz-6.1`, and then that file cut off at `kernel /vml`. It gets 201, and the group
    boots `/vml`. Should a file have to end with a line ending?
12. **`GET /healthz` says `ok` while nothing can be saved.** After the data folder was moved aside
    and a copy put in its place under a running server, writes got 503 and `/healthz` got 200. A pin
    and a revocation sent at once after the swap were still accepted, but went to the moved folder,
    so after a restart the pin was gone and the key worked. Those sent 50 ms later were refused.
    Should `/healthz` fail then, and should README.md say to stop the server before moving its data?
