# Notes

## Open questions
- A needed URL is to refer to just the file that it means. Is its query part of that? A path there, as
  in `viewer.html?file=guide.pdf`, is still a mention, since the page does fetch it, and a cleanup
  would otherwise take it against rule 3.

## Rules that must always hold
1. A release never goes live while a file that it can reach is missing.
2. A name never serves different bytes, even after its file has been cleaned up.
3. A cleanup never takes a file that the live release, a pinned release, a recently visited release,
   a rollback release or a build in progress can reach.
4. Unless the storefronts are silent, a cleanup takes every other file, including those that only
   refer to each other.
5. A release is called safe to roll back to only if every file that it can reach is there.
6. An upload, a deploy, a visit, a withdrawal, a pin or an unpinning that was acknowledged survives a
   crash.
7. Only an operator's new policy, withdrawal or unpinning, or a deploy that pushes out the oldest
   rollback release, ends a hold early. The time of a visit, an upload or a declaration never moves
   back.
8. A release's entries never change, and a valid declaration is only refused if its entries differ.
9. No file is removed while the storefronts are silent. They are if `report_silence_seconds` isn't 0,
   and no report with a storefront's token was accepted less than that long ago.
10. Only an accepted report from a storefront, or an operator's new policy, ends a silence. The time
    of the last such report survives a crash. The owner accepts one limit: a clock that's set back can
    make an old report recent again.
11. A withdrawn release is never live, pinned or offered for rollback again.
12. Only an operator's unpinning ends a pin.
13. A withdrawal ends no hold but that release's `rollback` and `declared`.
14. Working out `reload` never stops a report from being recorded, and it never lists the live release.
15. A file that's sent by its hash serves exactly the bytes with that hash, even after a crash. It
    counts as an upload of that name, and of no other.
16. A reuse that's refused changes nothing, so it never uses up a name.
17. The order in which releases went live doesn't depend on the clock.

## Other rules
- A name is a path of up to 1,024 bytes, with no control character or backslash, and no empty, `.` or
  `..` part. A release's id is up to 128 letters, digits and `-._+:`.
- Uploading the same bytes again restores a file that was cleaned up, and restarts its grace period.
  Declaring the same entries again, in any order, restarts a release's. A withdrawn release has none,
  though its `declared_at` still moves.
- A build needn't declare all of its output, though only that is sure to keep all of it.
- A file is only scanned when it's uploaded. Its name may gain references when it's sent again, and
  never loses one, even if `ASSET_HOSTS` changes.
- Nobody can overrule a reference, even a guessed one. A script that happens to mention a name that
  was cleaned up can't go live until that file is uploaded again. And if a failed build uploads a
  mentioned name without what that needs, every release that mentions it becomes incomplete, which
  blocks rollbacks until the rest is uploaded.
- Only one release is live. A canary is kept by reporting its visitors.
- An id in a report that isn't a valid string is taken as it's written, so `7` is the release "7".
- A URL under `/assets/` with no host is taken to be this store's. One on a host that isn't in
  `ASSET_HOSTS` is only a mention. A mention counts even in a comment.
- An attribute whose name is `on` and then letters is read as a script. A URL in one, or in a `srcdoc`,
  isn't needed if its path has `{{` or `${`.
- A DASH template with no identifier, such as `initialization="init.mp4"`, spells out a needed file.
  A timeline's segments are those that it lists, even in a live stream.
- A source map's URL and a DASH segment's are read as a browser would, from one folder. A plain name
  is also mentioned as it would be in any other text.
- The URL `100%.png` counts as a reference to that name, but only `100%25.png` fetches it.
- A text file is refused with 422 if it's UTF-16 or gzipped, or yields more than 200,000 possible
  names, and one path often yields several. A file with no format of its own counts as text if it
  has no zero byte and isn't gzipped. A DASH manifest is also refused if it has over 250,000 elements
  that describe its files, or yields over a million URLs, counting repeats. So is a script with
  over 200,000 strings to choose from in one loader's argument.
- A reused file is scanned under its new name, whose folder and extension may give it other references
  than the file that its bytes came from. So it gets 422 just where uploading it would, as when a
  stored `a.gz` is offered as `a.js`. Taking it unscanned could break rules 1 and 3.
- A reuse with a bad name gets `bad_name` even if its hash is left out, or isn't 64 hexadecimal digits.
- References are followed through files that were cleaned up, since an open tab may have them cached.
- The rollback releases are the most recently live ones, each counted once, without the live one or
  any that's withdrawn. Only the last 100 are remembered, and a withdrawal brings none back.
- A second pin keeps the first one's `by`, `at` and `reason`, and gets 200 even if files have since
  gone missing. To change the reason, unpin the release first.
- A bad `reason` gets 400 even if the release is unknown, or is already pinned or withdrawn.
- Holds are timed by this server's clock. If it's set back, the later times stand.
- `last_report_at` is what the clock said at the last report, even if that's earlier than before, so
  a clock that once ran fast doesn't hide later silences.
- A report that repeats an `idempotency-key` only gets the first reply again. It counts no visits, so
  it doesn't end a silence either. The key is only used once that reply is ready, so a copy that's
  sent sooner, or after `reload` couldn't be worked out, counts as a report too.
- `reload` is worked out just after the report is saved. If that fails, as it may on a server that's
  overloaded, the reply is a 5xx, but the report stands.
- A cleanup looks for a silence as each batch begins, and a batch is removed as of that moment.
- A new policy applies at once, including to earlier visits, reports and deploys. One whose
  `report_silence_seconds` is null gets 400.
- Uploaded pages and scripts are trusted, and are served without limits on the scripts that they run.
  An SVG or an XML file is served in a sandbox, so if it's opened by itself it runs and loads nothing.
