# Boot Entry Catalog

This is an HTTP service for people who keep a fleet of machines. It's the one place that says which
kernels each group of machines can boot, and which of them is the default.

Build scripts upload a small boot entry file for each kernel. The service lists a group's entries
newest first, in natural release order, so 5.10 is newer than 5.9 and 6.1 is newer than its
candidate 6.1-rc3. The newest entry is the default unless you choose otherwise, and each machine
fetches that entry's file from one fixed address.

The first four sections are a tour, whose commands run in order on a fresh server. They need `curl`
and `jq`. After them come [the details](#the-details), [the limits](#limits), and
[what's proved and what's only tested](#whats-proved-and-whats-only-tested).

## Start the server

Build it and start it, and leave it running:

```sh
stet build
tmp/main
```

It listens on 127.0.0.1:8080, and keeps its data in the folder data/. Anyone who can reach it may
sign up, so read [Settings](#settings) before you let other machines in.

## From an upload to a boot

In another terminal, sign up. That gives you a session's token, with which you manage your catalog.
Then make a key, which lets your build scripts and machines upload and read.

```sh
url=http://127.0.0.1:8080
token=$(curl -s $url/join --json '{"name": "ann", "password": "a long password"}' | jq -r .token)
key=$(curl -s $url/keys -H "Authorization: Bearer $token" \
  --json '{"label": "nightly", "password": "a long password"}' | jq -r .key)
```

Upload four releases to a group named `web`, in any order. The first upload creates the group.

```sh
for release in 6.9.11 6.10 6.9.12 6.10-rc3; do
  printf '%s\n' "title Debian" "release $release" "kernel /vmlinuz-$release" "options ro" > new.conf
  curl -s $url/entries -H "Authorization: Bearer $key" -F group=web -F file=@new.conf | jq -c .
done
```

Each reply gives the new entry's id. Yours will have other ids than these.

```text
{"id":"0664841ee15b11328a5705c4e4515c66","group":"web","release":"6.9.11"}
{"id":"0664841ee17e389a69bf299312164f8b","group":"web","release":"6.10"}
{"id":"0664841ee1a160783ef6069c58416714","group":"web","release":"6.9.12"}
{"id":"0664841ee1bcb872c691f0c741d9f192","group":"web","release":"6.10-rc3"}
```

List the group. The newest release is first, and is the default.

```sh
curl -s $url/groups/web/entries -H "Authorization: Bearer $key" |
  jq -c '.entries[] | {release, is_default}'
```

```text
{"release":"6.10","is_default":true}
{"release":"6.10-rc3","is_default":false}
{"release":"6.9.12","is_default":false}
{"release":"6.9.11","is_default":false}
```

A machine in that group fetches the default, and gets the file just as it was uploaded. Keep the
retries, since [a busy server may ask for one](#when-a-whole-fleet-boots).

```sh
curl -sSf --retry 5 --retry-connrefused -o entry.conf $url/groups/web/default/file \
  -H "Authorization: Bearer $key"
cat entry.conf
```

```text
title Debian
release 6.10
kernel /vmlinuz-6.10
options ro
```

**Any key can change an unpinned group's default,** even the key that a machine fetches with, since
it can upload a newer release to any of the account's groups. Pin a group to prevent that.

## Choose what a group boots

You can block a release, pin an entry, or rule out candidates. Each of these needs your session.

To get a group off a bad kernel, block its release. The next newest becomes the default, and the bad
one stays blocked even if a build uploads it again.

```sh
curl -s $url/groups/web/block -H "Authorization: Bearer $token" --json '{"release": "6.10"}' |
  jq -c '{default: .default_entry.release, blocked}'
```

```text
{"default":"6.10-rc3","blocked":["6.10"]}
```

If a block gets 409 `pinned`, first pin a good entry or lift the pin. If it gets 409 `no_default`,
first upload a good release.

A newer release still becomes the default as soon as it's uploaded. To stay on an entry that you
trust, pin it.

```sh
id=$(curl -s $url/groups/web/entries -H "Authorization: Bearer $token" |
  jq -r 'first(.entries[] | select(.release == "6.9.11")).id')
curl -s -X PUT $url/groups/web/pin -H "Authorization: Bearer $token" --json "{\"id\": \"$id\"}" |
  jq -r .default_entry.release
```

```text
6.9.11
```

To follow new releases again, but not their candidates, turn candidates off and then lift the pin.

```sh
curl -s -X PUT $url/groups/web/candidates -H "Authorization: Bearer $token" \
  --json '{"allowed": false}' | jq -r .default_entry.release
curl -s -X DELETE $url/groups/web/pin -H "Authorization: Bearer $token" |
  jq -r .default_entry.release
```

```text
6.9.11
6.9.12
```

## Make room in a group

A group holds 2,000 entries, so one that gets nightly builds needs pruning. A prune keeps the first
entries of the listing and the default, and removes the rest with their files. This one keeps two:

```sh
curl -s $url/groups/web/prune -H "Authorization: Bearer $token" --json '{"keep": 2}' |
  jq -c '{removed, left: .group.entry_count, default: .group.default_entry.release}'
```

```text
{"removed":["0664841ee15b11328a5705c4e4515c66"],"left":3,"default":"6.9.12"}
```

It removed just 6.9.11. The two that it kept are 6.10 and 6.10-rc3, since blocked entries and
candidates count among them. It also kept 6.9.12, since a prune never changes what a group boots.

## The details

NOTES.md has some finer rules than these.

### Settings

The server reads these from its environment.

| Setting | Default | What it says |
|-|-|-|
| `HOST`, `PORT` | 127.0.0.1, 8080 | The server listens there. |
| `HOSTS` | | If the server is reached by a domain name, list that name here. |
| `DATA` | data/ | The server keeps its data in this folder. |
| `SIGNUP` | `open` | Anyone may join if it's `open`, and nobody if it's `closed`. Any other value stops the server from starting. |
| `STET_MEMORY` | The container's or the machine's | The server may use this much memory, as in `STET_MEMORY=2G`. |

**Strangers' catalogs can fill the server's memory.** So once your members have joined, start it
with `SIGNUP=closed`. Every sign-up then gets 403 `signup_closed`, whether or not the name is taken,
and members carry on as before.

**Stop the server before you move its data,** or a change that it has accepted may be lost.

### Routes

| Route | Needs | What it does |
|-|-|-|
| `POST /entries` | key or session | Stores the form's `file` in its `group`. It answers 201, or 200 if the group has that very file. |
| `GET /groups` | key or session | Lists the groups, each with its `entry_count`, `default_entry`, `pinned`, `blocked` and `candidates`. |
| `GET /groups/:group/entries` | key or session | Lists the entries newest first, each with its fields, `is_default` and `is_blocked`. |
| `GET /groups/:group/entries/:id/file` | key or session | Sends the original file. If the entry is being removed, it sends all of it or 404. |
| `GET /groups/:group/default/file` | key or session | Sends the default's original file. If the default changes meanwhile, it sends all of one that was the default. |
| `DELETE /groups/:group/entries/:id` | session | Removes an entry and its file. |
| `POST /groups/:group/prune` | session | Keeps the first `{"keep": N}` entries of the listing and the default, and removes the rest. |
| `PUT /groups/:group/pin`, `DELETE /groups/:group/pin` | session | Pins the entry `{"id": …}`, or lifts the pin. |
| `POST /groups/:group/block`, `POST /groups/:group/unblock` | session | Blocks `{"release": …}`, or lifts that block. |
| `PUT /groups/:group/candidates` | session | Says by `{"allowed": true}` or `false` whether a candidate may become the default. |
| `POST /keys`, `GET /keys`, `DELETE /keys/:id` | session | Makes, lists and revokes keys. |
| `POST /password` | session | Changes the password, and returns a new `token`. |
| `POST /logout`, `DELETE /me` | session | Ends the session, or deletes the account and its catalog. |
| `POST /join`, `POST /login`, `GET /healthz` | nothing | Signs up, logs in, or says that the server is up. |

A group exists for as long as it has an entry. Asking for one that has none gets 404.

### Entry files

Each line of a file is a key, a space and a value. The file needs a `release` and a `kernel`, and
may have a `title` and `options`. Blank lines and lines that start with `#` are skipped.

**A file needn't end with a line ending,** so one that was cut short before its upload may be
accepted.

A file that's refused gets 400. The reply names just one problem, which is the first of these that
applies:

| Problem | `error` |
|-|-|
| A line isn't UTF-8, has a control character, U+2028 or U+2029, or doesn't start with a key. | `not_text`, `bad_key` |
| A key is given twice. | `repeated_key` |
| `release` is missing, has no value, doesn't start with a digit from 0 to 9, or has a `#` or anything but ASCII from `!` to `~`. | `no_release`, `empty_release`, `bad_release` |
| `kernel` is missing or has no value. | `no_kernel`, `empty_kernel` |

The reply has the `key` and the `line`, where there is one:

```json
{"error":"repeated_key","message":"Line 4 gives 'title' again, after line 1.","key":"title","line":4,"first_line":1}
```

### The order of releases

1. Where two releases first differ in a run of digits, of any length, the smaller number is older.
   Of two equal numbers, the one with more leading zeros is older.
2. A release is a candidate exactly when it has the whole word `rc`, in either case. Its mark is
   that word, with any `-`, `.`, `_` or `~` just before it.
3. A candidate is older than its final release, if the two are spelled the same up to the mark. So
   6.1~RC3 is older than 6.1, and 6.1.0-rc3-amd64 is older than 6.1.0-amd64.
4. Candidates of one release that end in their numbers go by those, however the mark is spelled. So
   6.1~rc9 is older than 6.1-rc10.
5. After a whole number or word, a suffix that doesn't start with a mark makes a release newer. So
   6.1-generic, 6.1-beta1, 6.1+rc3 and 6.1.0-rc3 are all newer than 6.1.

**A group should spell its releases one way.** 6.1 isn't taken for 6.1.0, so a group that has both
6.1 and 6.1.0-rc3 lists the candidate first.

### Choices

The default is the pinned entry, even if it's a candidate. With no pin, it's the first in the
listing that isn't blocked and, where candidates aren't allowed, isn't a candidate. A group starts
with no pin, no blocks and candidates allowed, and its choices go with its last entry.

Each choice gets 200 with the group as `GET /groups` shows it, even if it was already so. `blocked`
is newest first. A blocked release's entries keep their places and can still be downloaded, and the
block outlasts them. No choice makes an upload be refused.

A choice or a removal that's refused changes nothing, and gets the first of these that applies:

| Refusal | When |
|-|-|
| 400 | A field is missing or has the wrong type. |
| 404 | You don't have the group, or it doesn't have the id that you pin or the release that you newly block. |
| 409 `blocked` | You pin a blocked entry. |
| 409 `pinned` | You remove the pinned entry, or block its release. |
| 409 `no_default` | The choice or the removal would leave a group with entries but no default. |
| 409 `conflict` | The account would have more than 1,000 blocks. |

### Prunes

A prune keeps the first N entries in the listing, whenever they were uploaded. It keeps the default
too, whether or not that's pinned, so it may leave N + 1. The rest are removed all at once, and
their room is free at once. The group's choices stay, and later uploads get no new limit.

It gets 200 with `{"removed": […], "group": …}`, which are the removed ids in the listing's order
and the group as `GET /groups` now shows it. A `keep` that isn't a whole number from 1 to 2,000 gets
400, and after that a group that you don't have gets 404. A refused prune changes nothing.

### Passwords and accounts

To change a password, send `{"password": old, "new_password": new}` to `POST /password`. The new one
follows the rules for signing up. The old password, every earlier session and every key of the
account stop working, since a thief may have made them, so give your scripts new keys. The catalog
stays. A wrong old password gets 403 `bad_password`, and changes nothing.

To delete an account and its catalog, send `{"password": …}` to `DELETE /me`. A wrong or missing
password gets 403 `bad_password`, however new the session is, and changes nothing.

### A damaged or lost file

If an entry's stored copy is damaged or lost, its download gets 503, and so does its group's
`default/file` if it's the default. To mend it, send the same file to the same group again, even a
full one. That gets 200 and replaces the bad copy, and the entry keeps its id, fields, upload time
and place. A sound copy is replaced too, which changes nothing for a client but the download's
`ETag`.

### Entries from an earlier version

An entry that was stored under earlier rules keeps its fields, its file and its place, so it may
have a null kernel, or a release such as `v6.3` or `6.2 # rebuilt`. It can be pinned or blocked, but
sending its file again gets today's refusal.

## Limits

A file has at most 8 KiB, a group 2,000 entries, and an account 10,000 entries and 1,000 blocks. An
upload to a full group or account gets 409.

Lists are sent whole. At those limits `GET /groups` can be 190 MB, and needs a server with 1 GB of
memory, or it gets 503. When many very long lists are asked for at once, some get 429 or a 5xx.

### When a whole fleet boots

A fleet of 1,000 machines was tried, all asking at the same instant, from full groups with releases
of up to 100 bytes. Each got its file at the first try, even from a server with one core.

Fetches take turns, and one that has waited 30 s for a turn gets 503, which can happen if releases
are thousands of bytes long. Once the memory was over half full, up to about 20 of the 1,000 got 503
with a `Retry-After`. So machines should retry.

### When memory is full

Entries are kept in memory. 1 GB holds about 55,000 of the largest entries, or 700,000 of the
smallest. After that, the upload of a new file gets 507 and stores nothing.

With 1 GB or more, and one request at a time, you can then still log in, revoke a key, list a group,
fetch and mend its files, make choices, remove and prune, also after a restart. But only uploads are
held back early. Sign-ups and blocks still use memory, so they can eat into what's left for the
rest. A very long `GET /groups` may still get 503.

Uploads work again once you've made room. That goes by the memory in use, which can stay 25 MB
higher after a busy moment, so removing just a few entries, or only small ones, may not be enough.

Data that's already fuller than this may need more memory, as when it was stored with a higher limit
or by an earlier version.

## What's proved and what's only tested

What's proved holds for every input, and `stet prove` checks the proofs. What's only tested has been
tried on examples, on random input and under simulated faults, by `stet test --scripts`.

The proofs cover the order of releases, the reading of a file, and what each operation does to the
catalog. Crashes, sign-in, limits and HTTP itself are only tested. The proofs about the catalog
have three bounds:

- They trust the server library's store and sign-in.
- They cover the calls that don't panic or run out of time or memory.
- A rule that says "whichever route asks" holds for the whole server. The others are proved of the
  functions that the routes call. It's only tested that each route passes on what the request says,
  and sends the answer with the right status, JSON and wording. For that, random runs of uploads,
  removals, choices, prunes, damage and restarts are compared with a plain model.

### Comparing releases

**Proved.** Any two releases have one order, which never goes in a circle, and only identical ones
tie. The comparison always ends, and never overflows or panics. It follows all five rules in
[The order of releases](#the-order-of-releases).

**Only tested.** Tests check how other suffixes rank among themselves, as in 6.1-generic being older
than 6.1.1.

### Reading a file

**Proved.**

- A file's text is accepted exactly when it has none of the problems in [Entry files](#entry-files).
  The title, release, kernel and options are then the values on the file's own lines.
- The lines that a refusal names have the problem that it names.
- Reading a file never panics.

### Storing entries

**Proved.**

- Every stored entry has a release. Whichever route asks, a new entry's fields are what an accepted
  file says, so it has a kernel path and a valid release.
- Whichever route asks, an entry keeps its fields, its upload time and its file's SHA-256.
- An accepted upload adds just its own entry, or none if the group has that file. Mending, removing
  and downloading touch no entry but the one in question.

**Checked as the server runs.** Every upload checks by SHA-256 that the stored file is the one that
was read, and every mending that the new copy has the entry's hash. Every change is checked again
for the proved rules on owners, entries and defaults.

**Only tested.**

- An accepted upload survives crashes, power cuts and a full disk, and its file comes back byte for
  byte. Sending it again brings back a damaged or lost copy, and deletes the old one.
- A later upload gets a higher id, even across a restart or with the clock set back.
- A download gets the whole file during a repeated upload, and the whole file or 404 during a
  removal.
- No spare file is left by a removed entry or account, or by a refused or repeated upload. After a
  fault, that holds once the server has restarted. The one known exception is a power cut during an
  upload, as NOTES.md says.
- Entries from an earlier version can still be listed, downloaded, pinned, blocked and removed.

### Listing

**Proved.**

- A group's listing has each of its entries once, with the stored fields, and nothing else. It says
  which are blocked, and is refused exactly when the group has no entry.
- The listing is newest first whatever has been chosen, and of one release the higher id is first.
- `GET /groups` has each group once, in order of name, with its true count and its stored choices.

### Choosing a default

**Proved.**

- The listing, `GET /groups` and `default/file` all give the same single default. It's the pinned
  entry, or else the newest that the choices allow, and its release is never blocked.
- `default/file` finds an entry exactly when the group has one.
- Whichever route asks, no change leaves a group with choices but no default. So a pinned entry is
  always stored and never blocked, and no choices are left after a group's last entry.
- An accepted choice takes effect, and changes no other choice and no entry. An upload changes no
  choice, and nor does a removal that leaves the group an entry.
- A removal is refused exactly when the entry isn't there, is pinned, or would leave others with no
  default.

**Only tested.**

- A choice is refused only for the reasons in [Choices](#choices), with the right code, and then
  changes nothing. `blocked` is newest first.
- Of two changes at once that would clash, such as a pin and a removal, just one succeeds.
- Choices survive a restart, and a pin survives any crash or power cut. A group from before there
  were choices starts with none, and a deleted account's choices are deleted.
- `default/file` sends the whole of one default while that's being replaced, and answers 503 if the
  default's stored copy is bad.

### Pruning

**Proved.**

- An accepted prune leaves the group's first N entries and its default as they were, and removes the
  rest. It names just those that it removed, in the listing's order.
- It changes no other group, no choice and no default.
- With a valid `keep`, it's refused exactly when the group has no entry, whatever has been chosen.

**Only tested.**

- A prune is refused only for the reasons in [Prunes](#prunes), with the right code, and then
  changes nothing.
- It happens whole or not at all, through crashes, power cuts and other requests at the same time.
- It deletes the removed entries' files, logs their ids and frees their room.

### Keeping accounts apart

**Proved.**

- Whichever route asks, an entry is only read, added, mended or removed for the member who owns it,
  and a member changes only their own choices. That wouldn't stop a new route from showing other
  members' group names or ids, which is left to tests.
- Other members' entries and choices make no difference to your lists, to which file you download,
  to whether those are refused, or to which entries a prune takes for the first N. This says nothing
  of timing.

**Only tested.**

- No reply to a write, or about keys, tells one account of another's entries or choices.
- A key can only upload and read. A revoked one stops working, even after a restart or partway
  through an upload.
- A change of password ends the old one and every earlier session and key, even after a crash. That
  includes any that's made or used during the change.
- No route deletes an account without its password, and nobody can join while sign-up is closed.
- No route logs a password, a session or a key.

### Load and limits

**Only tested.**

- When 1,000 machines ask at once, they all get their group's default.
- With 1 GB of memory, uploads get 507 while the rest still works, and work again after prunes.
- The limits on size and count are checked as the server runs. The costliest accounts within them
  can still be listed, chosen for, pruned and deleted. slow/most_blocks.stet tries a full group that
  has all 1,000 blocks, and has to be run by hand.
