# Notes

## Open questions
SPEC.md doesn't settle these. Each has the answer that the service gives today.

- **How long is "recently visited", and how many releases are for rollback?** 24 hours since the last
  report, and the last 10 that were live. An operator can change both.
- **What keeps a build's files before it goes live?** Nothing in SPEC.md does, so a cleanup could
  break a deploy halfway. An upload or a declaration therefore keeps what it reaches for 6 hours.
- **What is a reference?** Nothing can tell for sure what a script will load. What a browser is sure
  to fetch has to be there. Text that only looks like a file's name counts once a file has been
  uploaded under that name. A name that a script builds at run time has to be declared as an entry.
- **Is more than one release live at once?** No. A canary is kept by reporting its visitors.

## Rules that must always hold
1. A release never goes live while a file that it can reach is missing.
2. A name never serves different bytes, even after its file has been cleaned up.
3. A cleanup never takes a file that the live release, a recently visited release, a rollback release
   or a build in progress can reach.
4. A cleanup takes every other file, including those that only refer to each other.
5. A release is called safe to roll back to only if every file that it can reach is there.
6. An upload, a deploy or a visit that was acknowledged survives a crash.
