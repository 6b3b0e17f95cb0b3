# Reviews

## 2027-01-07, at d2c402b

No bug was found.

### What was tried

All of it was on the built server.

- **Order and files:** real distributions' releases, and 1,517 random ones against a separately
  written order. Byte order marks, CR LF, odd Unicode, files of 8,192 and 8,193 bytes, and odd group
  names, forms and values of `keep`.
- **Rules that meet:** 6,000 random uploads, removals, prunes and choices against a separately
  written model, with 20 kills. Then 16 callers at once on one group, with 6 kills.
- **Pruning:** a full group killed at nine moments, ten prunes of five full groups at once, full
  groups of 8 KiB releases (under 3 s), and data from the earlier rules for files. The ids in the
  replies, the log and the files on disk agreed.
- **Downloads:** conditional and range requests across a change of default, and 500 machines
  fetching at once. A copy that was cut short, changed, lost, swapped or replaced by a link got 503,
  and sending the file again mended it.
- **Storage:** a journal that had lost a file, or most of one, stopped the server from starting, as
  did a second server on the same folder. Power cuts and a full disk weren't tried.
- **Access:** a stranger, another member and a key on the session's routes, requests repeated with
  an `Idempotency-Key`, secrets in paths, headers and bodies, a change of password and then a kill,
  and joining under a deleted account's name.

### For the owner to decide

Each of these was seen, and looks deliberate, but could hurt a user. The worst are first.

1. **A machine's key can change what the whole fleet boots.** The key that fetches `default/file`
   can also upload a higher release to any group, which becomes its default unless there's a pin.
   Should there be keys that only read, or that are for one group?
2. **A wrong password can delete an account.** For ten minutes after logging in, `DELETE /me` doesn't
   look at the password, so one with a wrong password got 204 and the catalog was gone. Later it
   needs the right one. Neither README.md nor NOTES.md says so. Should it always be needed?
3. **Some pre-releases become the default over their final release.** A group with 6.1 boots
   6.1.0-rc3 or 6.1+rc3 if it has one, though both count as candidates. It boots 6.1-beta1 or
   6.1-pre1 even where candidates aren't allowed. Should any of those be older than 6.1?
4. **Going back by uploading gets 200, and doesn't go back.** Send 6.1 with `kernel /good`, 6.1 with
   `kernel /bad`, and then the first file again. The group still boots `/bad`, and the reply doesn't
   say so. Should it say whether the entry is the default?
5. **A blocked kernel can come back.** With 6.2 blocked, a file with `release 6.2 # rebuilt` became
   the default. So did plain 6.2, once the group had been emptied and it was sent again. Should a
   block outlast its group, and should a release with a space or a `#` be refused?
6. **A prune can remove every kernel to fall back on.** With 6.1 to 6.4, and 6.4 blocked,
   `{"keep": 2}` leaves 6.3 as the only one that may boot, so blocking 6.3 then gets 409
   `no_default`. Should blocked entries count among the N?
7. **A full group that's pinned to its oldest entry can't be pruned.** `keep` 10 and 1,999 get 409,
   2,000 removes nothing, and uploads still get 409. This is NOTES.md's open question.
8. **An entry from the earlier rules can be the default with no kernel.** With test/old_data,
   `default/file` for `old` sends just `release 6.2`, and `{"keep": 1}` removes the entries that do
   have a kernel. Should such an entry be passed over?
