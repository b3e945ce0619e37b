# Notes

## Rules that must always hold
1. A release never goes live, and is never called safe to roll back to, while a file that it can
   reach is missing.
2. A name never serves different bytes, even after its file has been cleaned up. A file that's sent by
   its hash serves exactly the bytes with that hash.
3. A cleanup never takes a file that the live release, a pinned release, a recently visited release,
   a rollback release or a build in progress can reach. One that finishes has taken every other file,
   including those that only refer to each other.
4. No file is removed while the storefronts are silent. They are if `report_silence_seconds` isn't 0,
   and no report with a storefront's token was accepted less than that long ago. Only such a report,
   or an operator's new policy, ends a silence. The owner accepts one limit: a clock that's set back
   can make an old report recent again.
5. The time of a visit, an upload or a declaration never moves back, and a hold only ends early in
   these ways:
   - An operator's new policy may end any hold but `live` and `pinned`.
   - An operator's withdrawal ends that release's `rollback` and `declared` holds.
   - An operator's unpinning ends that release's pin.
   - A deploy replaces the live release, and may push out the oldest rollback release.
6. An upload, a reuse, a deploy, a visit, a withdrawal, a pin or an unpinning that was acknowledged
   survives a crash. So does the time of the last report from a storefront.
7. A release's entries never change, and a valid declaration is only refused if its entries differ.
8. A withdrawn release is never live, pinned or offered for rollback again.
9. The order in which releases went live doesn't depend on the clock.
10. `reload` never lists the live release, and working it out never stops a report from being
    recorded. If that work fails, as it may on an overloaded server, the reply is a 5xx, but the
    report stands.
11. A reuse counts as an upload of its own name, and of no other. One that's refused changes nothing,
    so it never uses up a name.

## Other rules

### Files
- A name is a path of up to 1,024 bytes, with no control character or backslash, and no empty, `.` or
  `..` part.
- Uploading the same bytes again restores a file that was cleaned up, and restarts its grace period.
- A reuse with a bad name gets `bad_name` even if its hash is left out, or isn't 64 hexadecimal digits.
- A text file is refused with 422 if it's UTF-16 or gzipped, or yields more than 200,000 possible
  names, and one path often yields several. A file with no format of its own counts as text if it
  has no zero byte and isn't gzipped. A DASH manifest is also refused if it has over 250,000 elements
  that describe its files, or yields over a million URLs, counting repeats. So is a script with
  over 200,000 strings to choose from in one loader's argument.
- Uploaded pages and scripts are trusted, and are served without limits on the scripts that they run.
  An SVG or an XML file is served in a sandbox, so if it's opened by itself it runs and loads nothing.

### References
- A URL under `/assets/` with no host is taken to be this store's. One on a host that isn't in
  `ASSET_HOSTS` is only a mention. A mention counts even in a comment.
- An attribute whose name is `on` and then letters is read as a script. A URL in one, or in a `srcdoc`,
  isn't needed if its path has `{{` or `${`.
- A DASH template with no identifier, such as `initialization="init.mp4"`, spells out a needed file.
  A timeline's segments are those that it lists, even in a live stream.
- A source map's URL and a DASH segment's are read as a browser would, from one folder. Only text that
  looks like a path by itself is also tried from the folders above.
- References are followed through files that were cleaned up, since an open tab may have them cached.

### Releases
- A release's id is up to 128 letters, digits and `-._+:`.
- Declaring the same entries again, in any order, restarts a release's grace period. A withdrawn
  release has none, though its `declared_at` still moves.
- Only one release is live. A canary is kept by reporting its visitors.
- A withdrawal doesn't bring back a release that has dropped out of the last 100 replaced releases.
- A bad `reason` gets 400 even if the release is unknown, or is already pinned or withdrawn.

### Reports and the policy
- An id in a report that isn't a valid string is taken as it's written, so `7` is the release "7".
- `last_report_at` is what the clock said at the last report, even if that's earlier than before, so
  a clock that once ran fast doesn't hide later silences.
- A report that repeats an `idempotency-key` only gets the first reply again. It counts no visits, so
  it doesn't end a silence either. The key is only used once that reply is ready, so a copy that's
  sent sooner, or after `reload` couldn't be worked out, counts as a report too.
- A new policy applies at once, including to earlier visits, reports and deploys. One whose
  `report_silence_seconds` is null gets 400.
