# Storefront assets

An HTTP asset store for frequent deploys. Builds upload files under permanent names and declare each release's entry files. The store finds the references between files, refuses a deploy that's missing one, and keeps old files for as long as open tabs or rollbacks may need them.

## Running it

    stet build
    export STOREFRONT_TOKENS=shop:change-me-storefront BUILDER_TOKENS=ci:change-me-builder OPERATOR_TOKENS=ann:[REDACTED]
    tmp/main

Each of those three is required, and is a list of `name:token` pairs with commas between them. `HOST` and `PORT` default to 127.0.0.1:8080, and `DATA` to the folder `data`. If builds write absolute URLs, list the hosts that serve this store in `ASSET_HOSTS`, as in `cdn.shop.example`, before the first upload.

Stored files aren't scanned again. So **after an upgrade or a change to `ASSET_HOSTS`, send the kept releases' text files again** before the next cleanup. Their hashes will do. A name may gain references that way, and never loses one. So **a file that an earlier build stored needs a new name to lose a wrong reference,** such as the `util.js` that those builds took `import "./util.js"` in `v3/app.js` to mention.

The first start after an upgrade from a build that didn't number its deploys puts the last 100 of them in their true order. Any before those stay in the order of their times. **Take a backup before it,** as older builds refuse the data afterward.

In another shell:

    api() { curl -s -H "authorization: Bearer change-me-${role:-operator}" -X "$1" "127.0.0.1:8080$2" "${@:3}"; echo; }
    api PUT /assets/app.1.js --data-binary 'import "./cart.1.js"'
    api PUT /releases/r1 --json '{"entries": ["app.1.js"]}'
    api PUT /live --json '{"release": "r1"}'      # 409: cart.1.js is missing
    api PUT /assets/cart.1.js --data-binary 'export const cart = []'
    api PUT /live --json '{"release": "r1"}'
    role=storefront api POST /visits --json '{"releases": ["r1"]}'
    api GET /cleanup/files/cart.1.js              # kept by r1, through app.1.js
    api POST /cleanup

## Routes
A builder may also do what a storefront may, and an operator may do everything.

| Route | Who | What it does |
|-|-|-|
| `GET /assets/NAME` | anyone | Serves a file, cacheable for good. 410 if it was cleaned up |
| `PUT /assets/NAME` | builder | Stores the body, of up to 32 MiB. 409 if the name has ever had other bytes, and 415 if it's sent encoded, in parts or in a form |
| `POST /reuse` | builder | Uploads `{"name": NAME, "sha256": HASH}` from any stored file with that hash. 409 `name_taken` if the name has ever had other bytes, or else 404 `bytes_needed` if there's no such file |
| `PUT /releases/ID` | builder | Declares `{"entries": […]}`, in up to 8 MiB. 409 if the id has other entries |
| `GET /releases/ID` | builder | Shows its entries, its `missing` files, the holds that it's `kept_by`, and whether it's `withdrawn` or `pinned` |
| `GET /releases` | builder | Lists releases, most recently declared first |
| `PUT /releases/ID/withdrawal` | operator | Withdraws it for good, with `{"reason": TEXT}` of 1 to 500 bytes. 409 `release_live` or `release_pinned` |
| `PUT /releases/ID/pin` | operator | Pins it, with the same body. 409 as for a deploy, unless it's already pinned |
| `DELETE /releases/ID/pin` | operator | Unpins it |
| `PUT /live` | builder | Deploys, or rolls back to, `{"release": ID}`. 409 `withdrawn` with the `reason`, or else `incomplete` with the `missing` files |
| `GET /rollbacks` | builder | Lists the once-live releases that aren't withdrawn, and whose files are all here. The one that went live last comes first, whatever the clock said. One with an empty `kept_by` may not survive the next cleanup |
| `GET /live` | storefront | Names the live release |
| `POST /visits` | storefront | Reports `{"releases": […]}` that have visitors, and returns the `unknown` ids and those whose tabs should `reload`. Send it every few minutes. Over 64 KiB is refused, so drop ids of over 128 bytes and split a long list |
| `GET /cleanup` | operator | The plan: totals, and each file with its strongest reason to stay. `?action=keep` or `collect` filters it. Every page has `last_report_at`, and is `blocked` if the storefronts are silent |
| `GET /cleanup/files/NAME` | operator | Every release that keeps one file, each with a chain of references |
| `POST /cleanup` | operator | Removes what nothing keeps at that moment. Nothing is removed otherwise. 409 while the storefronts are silent |
| `GET /policy`, `PUT /policy` | operator | `visit_window_seconds` (86400), `rollback_releases` (10, at most 100), `build_grace_seconds` (21600) and `report_silence_seconds` (900). Only the last may be left out, and it then keeps its value |

A list takes `?limit=`, and `?from=` with the `next` of the page before. An error is `{"error": CODE, "message": …}`. `GET /healthz` is a readiness check.

A file is kept if it can be reached from a release that's `live`, `pinned`, one of the last few for `rollback`, `visited` within the window or `declared` within the grace period, or from a file `uploaded` within the grace period.

## Sending only what's new
A build can offer each file's hash, and send the file only if it's asked to:

    send() {      # NAME FILE
      hash=$(sha256sum < "$2" | cut -c1-64)
      reply=$(role=builder api POST /reuse --json "{\"name\": \"$1\", \"sha256\": \"$hash\"}")
      case $reply in
        *'"error":"bytes_needed"'*) role=builder api PUT "/assets/$1" --data-binary "@$2" ;;
        *) echo "$reply" ;;
      esac
    }
    printf abc > logo.png
    send v1/logo.png logo.png      # 404 bytes_needed, so the file is sent
    send v2/logo.png logo.png      # 201 from the hash alone

A reuse counts as an upload of that name, and is answered as one: 201 if the file wasn't here and 200 if it was, with `name`, `sha256`, `size` and `needs`. The bytes are scanned under the new name, so text that an upload would be refused for gets the same 422. The file that they came from gains no hold, and may be one that the next cleanup would take. Each name has its own copy, and counts for its full size.

Files from before this route count too, since the first start after the upgrade indexes them by hash. That start needs some room on the disk. **Take a backup before it,** as older builds refuse the data afterward.

## An incident
Going on from the first example, r2 goes live and breaks the checkout:

    api PUT /assets/app.2.js --data-binary 'throw "oops"'
    api PUT /releases/r2 --json '{"entries": ["app.2.js"]}'
    api PUT /live --json '{"release": "r2"}'

Roll back first, since the live release can't be withdrawn. Pin the good release, so that attempts at a fix can't push it out, and withdraw the bad one:

    api PUT /live --json '{"release": "r1"}'
    api PUT /releases/r1/pin --json '{"reason": "last good checkout"}'
    api PUT /releases/r2/withdrawal --json '{"reason": "breaks checkout"}'
    api PUT /live --json '{"release": "r2"}'      # 409: a retried deploy is refused

Each storefront's next report tells it which tabs to reload. Once a fix has proved itself, unpin:

    role=storefront api POST /visits --json '{"releases": ["r1", "r2"]}'      # "reload": ["r2"]
    api DELETE /releases/r1/pin

**Withdrawing doesn't stop files from being served.** They stay until a cleanup finds that nothing keeps them, and other releases may still use them.

- **A withdrawn release** loses its `rollback` and `declared` holds, and each older release moves up a place. Its visitors, earlier or later, still keep it, and its files keep their own grace periods.
- **A pin** never runs out, and neither uses nor frees a place for rollback. A release that has never been live can have one, such as a sale that's prepared weeks ahead.
- A release's `withdrawn` and `pinned` are each null or `{"by": the token's name, "at": …, "reason": …}`. The three routes reply with the release, and doing the same again changes nothing.
- **`reload`** has each known release in the report that's withdrawn or is missing files, once, in the report's order. It never has the live release, whose tabs would reload forever. The report is saved first, and those releases count as visited too.

## Silent storefronts
If reports stop arriving, the store can't tell which releases still have visitors. The storefronts are *silent* if no `POST /visits` with a storefront's token has been accepted in the last `report_silence_seconds`. A new store starts out that way, as does one that's upgraded from before this check. An empty report counts, so send one even when nobody is shopping. A builder's or an operator's report keeps its releases, but doesn't end a silence. Setting `report_silence_seconds` to 0 turns the check off.

During a silence, `POST /cleanup` gets 409 `storefronts_silent`, and one that's under way stops before its next batch. The reply has `last_report_at`, which is a time or null, and the files and bytes that this call had already `collected`.

The check has three limits:
- Any one storefront's report ends a silence. So **after an outage, wait for all of them to report before cleaning up.**
- If `report_silence_seconds` is more than `visit_window_seconds`, a visit can run out before a silence begins.
- Setting the server's clock back can make an old report recent again, and so end a silence.

## References
A file's extension decides its type and how it's scanned.
- **Needed:** what a browser fetches. That's `url()`, `@import` and `image-set()` in CSS; imports, `importScripts(…)` and `new URL(…, import.meta.url)` in scripts, with each string that their argument may choose, as by `?:`, `||` or `??`; `src`, `srcset`, fetched links, import maps and inline code in HTML and SVG, including event handlers, `javascript:` links and up to 16 levels of `srcdoc`; a web manifest's pictures; the parts of a `.gltf` model, outside its `extras`, or of an `.m3u8` playlist; the files that a DASH manifest (`.mpd`) spells out, under each of its `BaseURL`s; and a whole string or attribute such as `"/assets/logo.png"`, if src/formats.stet lists its extension and any spaces and brackets in it are escaped. A needed URL refers to just the file that it means, though a path in its query or fragment, as in `viewer.html?file=guide.pdf`, is mentioned.
- **Mentioned:** any other text that looks like a file's path, such as a bundler's list of chunks, or a path in some markup, CSS or JSON that's inside a string, under up to four more layers of escapes. A relative one is tried from the file's folder and each one above it. The segments that a DASH template yields are mentioned too, and so is the map in a `sourceMappingURL` comment, whatever their names look like. A mention counts just as a needed file does, once a file has been uploaded under that name. **So a deploy doesn't notice a mentioned file that was never uploaded,** such as a lazy chunk's style sheet or the target of `fetch("a.json")`, unless it's an entry.
- **Not found:** the cases below. **Declare those files as entries,** or they'll be cleaned up. Declaring all of a build's output is always safe.
  - A name that a script puts together, as in `"chunk." + hash + ".js"`, or takes from a folder that isn't above its own. Webpack names its lazy chunks the first way, and an import map's prefix can do the second.
  - A DASH segment past **the first 1,000** of a series whose end the manifest doesn't settle, as for a live stream. They're counted from its `startNumber`, or from its entry in a timeline.
  - A name in a source map, or in a file that isn't text, such as a `.glb` model. In text that has no format in src/formats.stet, such as a `.csv`, only plain paths are found: with no spaces, unusual marks or escaped slashes, and with a listed extension or `/assets/`.
  - A name whose extension isn't in src/formats.stet, if it's written with no folder and no digit. One with no extension has to be written with `/assets/`. A needed name or a link's `href` is found whatever it looks like.
  - Inside a longer text: a name with over 24 spaces and unusual marks, or one with any of those and no extension. If the extension isn't listed, a name that has such marks, or whose extension starts with a digit, needs a folder too. A mark that isn't ASCII, such as a curly quote, is taken as part of a name that it touches.

## What's proved, and what isn't
A release *reaches* its entries, the files that they refer to, and so on. A *hold* is a reason to keep a release or an upload, such as a recent visit. The *replaced releases* are the store's record of earlier live releases, whose first `rollback_releases` have a `rollback` hold. They aren't what `GET /rollbacks` lists, which also depends on the files that are left.

All of the proofs have these limits:
- **Finding references is only tested.** The proofs follow those that were recorded at uploads, and leave out a mention of a name that was never uploaded. If a scan misses a reference, a release can go live without that file, and a cleanup can take it.
- **That a request finishes isn't proved.** One that the rules allow can still fail for lack of time, memory or disk. REVIEWS.md has cases of both this and missed references.
- Times are by the server's clock, so one that jumps ahead ends holds early.
- They assume that the store's tables work as documented, that data from older builds followed the same rules, and that two contents with one SHA-256 are the same.

Proved for every change that any route can make, and also checked as each is saved:
- A release only goes live if every file that it reaches at that moment is stored. A later upload can make it reach a missing file, even while it's live or pinned (see NOTES.md).
- A name's hash never changes and is never forgotten, and only bytes with that hash are stored under it. It never loses a reference.
- A file is indexed by its own hash whenever it's stored or sent again.
- No file is removed while a kept release or a recent upload reaches it.
- No file is removed by a change that begins while the storefronts are silent.
- The time of the last report is only set with a storefront's token, and only to the present. No other caller's change ends a silence, except a new policy. A clock that's set back can.
- A release's entries never change.
- The time of a visit, a declaration or a stored file's upload is never forgotten or moved back, and is only ever set to the present.
- A withdrawal is never changed or undone, and a withdrawn release is never live, pinned or among the replaced releases.
- A pin is never edited. It can only be removed, by a change that leaves the release's times and withdrawal as they were.
- A deploy gives the incoming release a number above the last one that was given. Once any have been given, nothing else changes a release's number. That `GET /rollbacks` follows those numbers is only tested.
- Only a deploy changes the replaced releases, except to take out a withdrawn release. The outgoing release goes first and counts as visited, the incoming one is taken out, and the others keep their order, up to 100 in all.

Also proved for every change, unless it changes the policy: no release or upload stops being held sooner than it would have. There are three exceptions:
- Deploying a release that has no `rollback` hold can end the oldest such hold. If `rollback_releases` is 0, it's the outgoing release that loses its hold.
- A release that's unpinned may stop being held.
- So may one that's withdrawn, but not until its visits have run out.

Proved of the functions that decide:
- A declared release is allowed to go live just if it has all of its files and isn't withdrawn. An upload is refused as taken just if its name has had another hash, and a declaration just if its id has another set of entries. Those refusals change nothing.
- Looking up a hash for a reuse says that the name is taken just if its hash differs. Otherwise, once older files have been indexed, it finds bytes just if a stored file has that hash, and they have that hash.
- An upload that's accepted, whether its bytes were sent or found, leaves its name with those bytes. It changes no other file's bytes, references or time of upload.
- An upload or a declaration that's accepted starts its grace period, or starts it again. A withdrawn release has none.
- A declared release can be withdrawn just if it isn't live or pinned. That only marks it and takes it out of the replaced releases. Its visitors keep its files for as long as they would have.
- A declared release can be pinned just if it isn't withdrawn, and has all of its files or is already pinned. All that it reaches is then kept for as long as it's pinned. Pinning and unpinning change nothing but the pin.
- A withdrawal or a pin that's refused or repeated changes nothing.
- A reported release is to `reload` just if it's known, isn't live, and is withdrawn or missing a file.
- An upload that's accepted adds just the references that its scan found, even to an old name.
- Every known release in a report counts as visited from that moment, and just the others are returned as unknown. No other release's times change.
- A batch of a cleanup is refused, and the plan is `blocked`, just if the storefronts are silent.
- However long reports stop for, a release that has all of its files loses none if it was visited at or after the very last report from any storefront. That doesn't cover one that only another storefront's earlier report named. `report_silence_seconds` has to be above 0, and no more than the visit window.
- When a cleanup finishes, no file is left that nothing kept reaches, so stray cycles are gone. Each batch before its last removes a file.
- A file that's listed in the plan is marked `keep` just if something kept reaches it.
- A release is judged safe to roll back to just if it was once live, isn't now, isn't withdrawn, and has all of its files.

Checked as each change is saved, but not proved: only an operator changes the policy, or withdraws, pins or unpins a release.

Only tested:
- The scanners, and that a hash is the SHA-256 of the whole file.
- That each route reads its request and passes it to those functions. That includes a reuse uploading the bytes that it found or else changing nothing, and a cleanup going on to its last batch.
- That a start indexes all older files, and numbers older deploys in their order.
- That a storefront's accepted reports, and none of its other requests, set the time of the last report.
- That a stored file can be fetched, and is served with its own bytes.
- The other replies: which refusal is given, the order of holds, the pages and order of `GET /rollbacks`, that `reload` is in order with no repeats, and the plan's totals, pages and explanations.
- Roles, that tokens don't leak, races, and surviving crashes and bad disks.

src/references/paths.tests hides generated names in each kind of file, the tests beside it draw loaders' arguments, models and DASH manifests, src/scenes/model.tests compares the server with a plain model, and the scripts in test/ run the largest inputs through the built program.

## Size
With 100,000 files in a release, a deploy takes about a second, the plan one or two, and collecting as many again 20 s. Uploading 32 MiB of text takes about a second, or up to five if it's one long string that's full of paths. Reusing a file takes about as long as uploading it from the same machine, which for a small one is under a millisecond with 100,000 stored. Reuses take turns once they have 80 MiB in hand between them. Indexing 100,000 older files adds about a second to one start. Listing rollbacks takes about 0.2 s for each such release. A report of 30 releases with 2,000 files each takes about 0.25 s, and less if they share files. Other writes wait for a deploy, a withdrawal, a pin, an unpinning and each batch of a cleanup, but not for a report's `reload`. A file is read whole even for a range, a HEAD or a 304, and 64 callers who do that to a 32 MiB file delay other shoppers by a second, so put a CDN in front. A cleanup needs memory too: if that has run out and it gets 503, raise `STET_MEMORY`.

slow/menus.py times pages that each have the same 200 links, on 4 cores:

| Stored | Request | Time |
|-|-|-|
| 20,000 live pages | A cleanup of 500 pictures of 1 MiB | 4.8 s |
| 40 kept releases of 5,000 pages | A cleanup of one file | 4.6 s, which a report and a rollback wait for |
| | The plan, or one file's explanation | 2.6 s, or 4.5 s |
| 100,000 pages | Declaring them, and then deploying them | 0.8 s, and 2.2 s |

Each batch of a cleanup, which is 5,000 files or 64 MiB, reads the references of all kept files twice. That takes about 2.3 s for each 100,000 such pages. A name that only one file mentions costs more, about 0.15 s for each 100,000.

Start reading at src/state.stet, which has the data and its rules.
