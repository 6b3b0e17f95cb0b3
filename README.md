# Boot Entry Catalog

An HTTP service that says which kernels each group of machines can boot. Build scripts upload boot
entry files, and it lists them newest first in natural release order, so 5.10 is newer than 5.9 and
6.1 is newer than 6.1-rc3. A group's newest entry is its default.

## Run it

    stet build
    tmp/main

It listens on `HOST`:`PORT` (127.0.0.1:8080), and keeps its data in the folder `DATA` (data/). If it's
reached by a domain name, list that in `HOSTS`.

Sign up, make a key for a build script, and upload an entry with it:

    url=http://127.0.0.1:8080
    token=$(curl -s $url/join --json '{"name": "ann", "password": "a long password"}' | jq -r .token)
    key=$(curl -s $url/keys -H "Authorization: Bearer $token" \
      --json '{"label": "nightly", "password": "a long password"}' | jq -r .key)

    printf 'title Debian\nrelease 6.1-rc3\nkernel /vmlinuz-6.1-rc3\noptions ro quiet\n' > entry.conf
    curl $url/entries -H "Authorization: Bearer $key" -F group=web -F file=@entry.conf
    curl $url/groups/web/entries -H "Authorization: Bearer $key"

| Route | Needs | What it does |
|-|-|-|
| `POST /entries` | key or session | Stores the form's `file` in its `group`: 201, or 200 if the group has that very file |
| `GET /groups` | key or session | Lists the groups, each with its `entry_count` and `default_entry` |
| `GET /groups/:group/entries` | key or session | Lists the entries newest first, and the first has `is_default` |
| `GET /groups/:group/entries/:id/file` | key or session | Sends the original file |
| `DELETE /groups/:group/entries/:id` | session | Removes an entry and its file |
| `POST /keys`, `GET /keys`, `DELETE /keys/:id` | session | Makes, lists and revokes keys |
| `POST /logout`, `DELETE /me` | session | Ends the session, or deletes the account and its catalog |
| `POST /join`, `POST /login`, `GET /healthz` | nothing | Signs up, logs in, or says that the server is up |

Each line of a file is a key, a space and a value. Blank lines and lines that start with `#` are
skipped. A file with no `release`, or with a key given twice, gets 400:

    {"error":"repeated_key","message":"Line 4 gives 'title' again, after line 1.","key":"title","line":4,"first_line":1}

A file has at most 8 KiB, a group 2,000 entries and an account 10,000. NOTES.md has the finer rules.

## What's proved

- The comparison of releases is antisymmetric and transitive, and only identical strings are equal.
  It always ends, and never overflows or panics.
- Where two releases first differ in a run of digits, of any length, the smaller number is older. Of
  two equal numbers, the one with more leading zeros is older.
- Any release is newer than itself followed by `-rc` and a number.
- Given a group's entries, the listing has each of them once, newest first. The first is its only
  default, and no entry is newer than that or than the default in `GET /groups`.
- Given a file's keys and values, they're accepted exactly when no key is repeated and the release
  isn't missing or empty. A refusal for a repeated key has two lines that give that key.
- An entry's row is only read or changed for the member who owns it, whichever route asks. This
  trusts the server library's sign-in and store. The rule on changes is also checked at run time.

## What's only tested

- Splitting a file into numbered lines, keys and values, and the wording of a refusal.
- Fetching a group's entries from the store, and writing them as JSON.
- That an accepted upload and its file survive crashes, power cuts and a full disk, and that a retry
  doesn't store it twice.
- What a key may do, that a revoked one stops working, and that no route shows one account's groups
  to another.
- The limits on size and count. They're checked at run time, and a script fills a whole account.
