# Notes

## Open questions
SPEC.md doesn't settle these. Each has the answer that the service gives today.

- **Must a build declare all of its output?** It needn't, but only that is safe. No scan finds a name
  that a script builds at run time, as webpack does for lazy chunks, so a cleanup takes such a file
  from a live release. And a file that's only mentioned, as in Vite's list of a chunk's style sheets,
  doesn't block a deploy if it was never uploaded. The alternative is to require a full list.
- **Should stored files be scanned again when the scanners or `ASSET_HOSTS` change?** Only one that's
  uploaded again is. So after such a change, send the kept releases' text files again before the
  next cleanup. The alternative is to scan every file at startup.
- **How long is "recently visited", and how many releases are for rollback?** 24 hours since the last
  report, and the last 10 that were live. An operator can change both.
- **What keeps a build's files before it goes live?** Nothing in SPEC.md does, so a cleanup could
  break a deploy halfway. An upload or a declaration therefore keeps what it reaches for 6 hours.
- **What is a reference?** Nothing can tell for sure what a script will load. What a browser is sure
  to fetch has to be there. Text that only looks like a file's name counts once a file has been
  uploaded under that name. A name that a script builds at run time has to be declared as an entry.
- **What if a guess is wrong?** A script that happens to mention a name that was cleaned up can't go
  live until that file is uploaded again, or the script changes. And if a failed build uploads a
  mentioned name without what that needs, every release that mentions it becomes incomplete, which
  blocks rollbacks until the rest is uploaded. Refusing seemed safer than guessing. The alternative
  is to let an operator overrule a guess.
- **What if storefronts stop reporting?** Silence counts as no visitors, so after the visit window a
  cleanup takes every release that isn't live or for rollback. Don't run one after such an outage
  until reports are back. The alternative is to refuse a cleanup when no report is recent.
- **Is more than one release live at once?** No. A canary is kept by reporting its visitors.

## Rules that must always hold
1. A release never goes live while a file that it can reach is missing.
2. A name never serves different bytes, even after its file has been cleaned up.
3. A cleanup never takes a file that the live release, a recently visited release, a rollback release
   or a build in progress can reach.
4. A cleanup takes every other file, including those that only refer to each other.
5. A release is called safe to roll back to only if every file that it can reach is there.
6. An upload, a deploy or a visit that was acknowledged survives a crash.
7. Only a new policy, which only an operator can set, or a deploy that pushes out the oldest rollback
   release, ends a hold early. The time of a visit, an upload or a declaration never moves back.
8. A release's entries never change, and a valid declaration is only refused if its entries differ.

## Other rules
- A name is a path of up to 1,024 bytes, with no control character or backslash, and no empty, `.` or
  `..` part. A release's id is up to 128 letters, digits and `-._+:`.
- Uploading the same bytes again restores a file that was cleaned up, and restarts its grace period.
  Declaring the same entries again, in any order, restarts a release's.
- A name keeps every reference that any of its uploads found, even if `ASSET_HOSTS` changes.
- An id in a report that isn't a valid string is taken as it's written, so `7` is the release "7".
- A URL under `/assets/` with no host is taken to be this store's. One on a host that isn't in
  `ASSET_HOSTS` is only a mention. A mention counts even in a comment.
- A text file is refused with 422 if it's UTF-16 or gzipped, or yields more than 200,000 possible
  names, and one path often yields several. A file with no format of its own counts as text if it
  has no zero byte and isn't gzipped.
- References are followed through files that were cleaned up, since an open tab may have them cached.
- The rollback releases are the most recently live ones, each counted once, without the live one.
- Holds are timed by this server's clock. If it's set back, the later times stand.
- A new policy applies at once, including to earlier visits and deploys.
- Uploaded pages and scripts are trusted, and are served without limits on the scripts that they run.
  An SVG or an XML file is served in a sandbox, so if it's opened by itself it runs and loads nothing.
