# Notes

## Open questions about the spec

- **What are the keys called?** The spec doesn't say. They're `title`, `release`, `kernel` and
  `options`. The Boot Loader Specification's `version` and `linux` aren't taken in their place.
- **Is an entry with no kernel path refused?** The spec only refuses a missing release, so it's
  accepted, and can become the default.
- **May a group have one release twice?** Yes, if the files differ. The later upload is listed first.
- **Which way do leading zeros go?** More zeros are older, and they decide where they stand: 5.01
  is older than 5.1, and so 5.01.9 is older than 5.1.2.
- **Is 6.1 the same kernel as 6.1.0?** Not here: 6.1 is older than both 6.1.0 and 6.1.0-rc3. A group
  has to spell its releases one way for its candidates to come before their final release.
- **Who shares a catalog?** Each account is one fleet, with groups of its own. Anyone may sign up.

## Rules that must always hold

1. Any two releases have one order, which never goes in a circle, and only identical ones tie.
2. 5.10 is newer than 5.9, however long the numbers are, and 6.1-rc3 is older than 6.1.
3. A group's listing shows each of my entries once, newest first, and only the newest is the default.
4. A file with no release, or with a key given twice, is never stored, and I'm told which line is wrong.
5. Once my upload is accepted, I can get the same file back, even after a crash.
6. Nobody else can see or change my catalog, and a key that I revoked can do nothing.
