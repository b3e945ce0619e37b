# Storefront assets

This is an HTTP store for the scripts, styles and pictures of a shop that deploys many times a day, while its shoppers keep old tabs open for hours. Builds upload files under permanent names, and the store finds the references between them. It refuses a deploy that's missing a file, and keeps old files for as long as an open tab or a rollback may need them.

- To use it: [A first deploy](#a-first-deploy), [What keeps a file](#what-keeps-a-file), [Routes](#routes), [Sending only what's new](#sending-only-whats-new) and [References](#references).
- To operate it: [Settings](#settings), [An incident](#an-incident), [Silent storefronts](#silent-storefronts) and [Upgrading](#upgrading).
- To judge or change it: [Limits](#limits), [What's proved](#whats-proved-and-whats-only-tested), [Speed](#speed) and [The code](#the-code).

## A first deploy
Build the server, and start it with a token for each of its three roles:

    stet build
    export STOREFRONT_TOKENS=shop:change-me-storefront
    export BUILDER_TOKENS=ci:change-me-builder
    export OPERATOR_TOKENS=ann:change-me-operator
    tmp/main

Run the examples in another shell, with bash and curl. A line that begins with `#>` shows the reply, and `…` stands for what's left out.

A build uploads its files, and declares a *release* by naming its *entries*, which are the files that pages load directly. The release can't go live until all that they refer to is there too:

```bash
api() { curl -sS -H "authorization: Bearer change-me-${role:-operator}" -X "$1" "127.0.0.1:8080$2" "${@:3}"; echo; }

api PUT /assets/app.1.js --data-binary 'import "./cart.1.js"'
#> {"name":"app.1.js",…,"needs":["cart.1.js"]}
api PUT /releases/r1 --json '{"entries": ["app.1.js"]}'
#> {"id":"r1",…}
api PUT /live --json '{"release": "r1"}'
#> {"error":"incomplete",…,"missing":[{"name":"cart.1.js","needed_by":"app.1.js"}]}
api PUT /assets/cart.1.js --data-binary 'export const cart = []'
#> {"name":"cart.1.js",…,"needs":[]}
api PUT /live --json '{"release": "r1"}'
#> {"release":"r1"}
curl -sS 127.0.0.1:8080/assets/cart.1.js; echo
#> export const cart = []
```

The storefronts report which releases still have visitors. An operator can then ask why a file is kept, and clean up the files that aren't. Here there are none yet:

```bash
role=storefront api POST /visits --json '{"releases": ["r1"]}'
#> {"unknown":[],"reload":[]}
api GET /cleanup/files/cart.1.js
#> {…,"action":"keep","kept_by":[{"release":"r1",…,"path":["app.1.js","cart.1.js"]},…]}
api POST /cleanup
#> {"collected":{"files":0,"bytes":0}}
```

## What keeps a file
A release *reaches* its entries, the files that they refer to, and so on. A *hold* is a reason to keep a release or an upload, along with all that it reaches. A cleanup removes every other file.

| Hold, strongest first | What has it | Field of the policy, and its default |
|-|-|-|
| `live` | The live release | |
| `pinned` | A release that an operator has pinned | |
| `rollback` | The first few replaced releases | `rollback_releases`, 10 (at most 100) |
| `visited` | A release that was reported or replaced within the visit window | `visit_window_seconds`, 86400 |
| `declared` | A release that was declared within the grace period | `build_grace_seconds`, 21600 |
| `uploaded` | A file that was uploaded within the grace period | The same |

The *replaced releases* are the last 100 that have been live, most recent first. Each is counted once, and the live one and any that's withdrawn are left out. They aren't what `GET /rollbacks` lists, which goes by the files that are left.

## Routes
A builder may also do what a storefront may, and an operator may do everything.

| Route | Who | What it does |
|-|-|-|
| `GET /assets/NAME` | anyone | Serves a file, cacheable for good. 410 if it was cleaned up |
| `PUT /assets/NAME` | builder | Stores the body, of up to 32 MiB. 409 if the name has ever had other bytes, and 415 if it's sent encoded, in parts or in a form |
| `POST /reuse` | builder | Uploads `{"name": NAME, "sha256": HASH}` from any stored file with that hash. 409 `name_taken` if the name has ever had other bytes, or else 404 `bytes_needed` if there's no such file |
| `PUT /releases/ID` | builder | Declares `{"entries": […]}`, in up to 8 MiB. 409 if the id has other entries |
| `GET /releases/ID` | builder | Shows its entries, its `missing` files, the holds that it's `kept_by`, and whether it's `withdrawn` or `pinned` |
| `GET /releases` | builder | Lists releases, most recently declared first. It goes by the clock, so quick declarations can be out of order |
| `PUT /releases/ID/withdrawal` | operator | Withdraws it for good, with `{"reason": TEXT}` of 1 to 500 bytes. 409 `release_live` or `release_pinned` |
| `PUT /releases/ID/pin` | operator | Pins it, with the same body. 409 as for a deploy, unless it's already pinned |
| `DELETE /releases/ID/pin` | operator | Unpins it |
| `PUT /live` | builder | Deploys, or rolls back to, `{"release": ID}`. 409 `withdrawn` with the `reason`, or else `incomplete` with the `missing` files |
| `GET /rollbacks` | builder | Lists the once-live releases that aren't withdrawn, and whose files are all here. The one that went live last comes first, whatever the clock said. One with an empty `kept_by` may not survive the next cleanup |
| `GET /live` | storefront | Names the live release |
| `POST /visits` | storefront | Reports `{"releases": […]}` that have visitors, and returns the `unknown` ids and those whose tabs should `reload`. Send it every few minutes. Over 64 KiB is refused, so drop ids of over 128 bytes and split a long list |
| `GET /cleanup` | operator | The plan: totals, and each file with its strongest reason to stay. `?action=keep` or `collect` filters it. Every page has `last_report_at`, and is `blocked` if the storefronts are silent |
| `GET /cleanup/files/NAME` | operator | Every release that keeps one file, each with a chain of references |
| `POST /cleanup` | operator | Removes what nothing keeps at that moment. Nothing is removed otherwise. 409 while the storefronts are silent |
| `GET /policy`, `PUT /policy` | operator | Shows or sets the three fields in the table of holds, and `report_silence_seconds`, which starts at 900. Only that one may be left out, and it then keeps its value |

A list takes `?limit=`, and `?from=` with the `next` of the page before. An error is `{"error": CODE, "message": …}`. `GET /healthz` is a readiness check.

## Sending only what's new
A build can offer each file's hash, and send the file only if it's asked to. A name may have spaces and marks such as `#`, so it has to be escaped in one way for JSON, and in another for a URL:

```bash
escape_for_url() {
  local LC_ALL=C i byte
  for ((i = 0; i < ${#1}; i++)); do
    byte=${1:i:1}
    case $byte in
      [A-Za-z0-9/._~-]) printf %s "$byte" ;;
      *) printf %%%02X "'$byte" ;;
    esac
  done
}

send() {      # NAME FILE
  local name hash reply
  name=$(printf %s "$1" | sed 's/["\\]/\\&/g')
  hash=$(sha256sum < "$2" | cut -c1-64)
  reply=$(role=builder api POST /reuse --json "{\"name\": \"$name\", \"sha256\": \"$hash\"}")
  case $reply in
    *'"error":"bytes_needed"'*) role=builder api PUT "/assets/$(escape_for_url "$1")" --data-binary "@$2" ;;
    *) echo "$reply" ;;
  esac
}
```

The first call here is asked for the bytes, and the second gets 201 from the hash alone:

```bash
printf abc > logo.png
send 'v1/shop logo.png' logo.png
#> {"name":"v1/shop logo.png",…,"size":3,"needs":[]}
send 'v2/shop logo.png' logo.png
#> {"name":"v2/shop logo.png",…,"size":3,"needs":[]}
```

A reuse counts as an upload of that name, and is answered as one: 201 if the file wasn't here and 200 if it was, with `name`, `sha256`, `size` and `needs`. The bytes are scanned under the new name, so text that an upload would be refused for gets the same 422. The file that they came from gains no hold, and may be one that the next cleanup would take. Each name has its own copy, and counts for its full size.

## References
A file's extension decides its type and how it's scanned. A scan sorts what it finds into needed files and mentioned ones, and there are some references that it can't find. **Declaring all of a build's output as entries is always safe.**

### Needed
A file is needed if a browser fetches it. A deploy is refused while one is missing. [Limits](#limits) has a few exceptions.

| In | These are needed |
|-|-|
| CSS | `url()`, `@import` and `image-set()` |
| A script | Imports, `importScripts(…)` and `new URL(…, import.meta.url)`, with each string that their argument may choose, as by `?:`, `\|\|` or `??` |
| HTML and SVG | `src`, `srcset`, fetched links, import maps and what inline code needs. That includes event handlers, `javascript:` links and up to 16 levels of `srcdoc` |
| A web manifest | Its pictures |
| A `.gltf` model | Its parts, outside its `extras` |
| An `.m3u8` playlist | Its parts |
| A DASH manifest (`.mpd`) | The files that it spells out, under each of its `BaseURL`s |
| A script, JSON, HTML or SVG | A whole string or attribute such as `"/assets/logo.png"`, if src/formats.stet lists its extension and any spaces and brackets in it are escaped |

A needed URL refers to just the file that it means. A path in its query or fragment, as in `viewer.html?file=guide.pdf`, is mentioned.

### Mentioned
A mention counts just as a needed file does, but only once a file has been uploaded under that name. **So a deploy doesn't notice a mentioned file that was never uploaded,** such as a lazy chunk's style sheet or the target of `fetch("a.json")`, unless it's an entry. These are mentioned:
- Any other text that looks like a file's path, such as a bundler's list of chunks. A relative one is tried from the file's folder and each one above it.
- A path in some markup, CSS or JSON that's inside a string, under up to four more layers of escapes.
- The segments that a DASH template yields, and the map in a `sourceMappingURL` comment, whatever their names look like.

### Not found
**Declare these files as entries, or they'll be cleaned up:**
- A name that a script puts together, as in `"chunk." + hash + ".js"`, or takes from a folder that isn't above its own. Webpack names its lazy chunks the first way, as a Lottie animation does its pictures. An import map's prefix, such as `"ui/"`, can do the second.
- A DASH segment past **the first 1,000** of a series whose end the manifest doesn't settle, as for a live stream. They're counted from its `startNumber`, or from its entry in a timeline.
- A name in a source map, or in a file that isn't text, such as a `.glb` model. In text that has no format in src/formats.stet, such as a `.csv` or an `.m3u`, only plain paths are found: with no spaces, unusual marks or escaped slashes, and with a listed extension or `/assets/`.
- A name whose extension isn't in src/formats.stet, if it's written with no folder and no digit, as in `"viewer.data"` or `sitemap.xsl`. One with no extension, such as a service worker's `"./workbox-3f9a"`, has to be written with `/assets/`. A needed name or a link's `href` is found whatever it looks like.
- Inside a longer text: a name with over 24 spaces and unusual marks, or one with any of those and no extension. If the extension isn't listed, a name that has such marks, or whose extension starts with a digit, needs a folder too. A mark that isn't ASCII, such as a curly quote, is taken as part of a name that it touches.

## Settings
| Variable | What it sets |
|-|-|
| `STOREFRONT_TOKENS`, `BUILDER_TOKENS`, `OPERATOR_TOKENS` | Each is required, and is a list of `name:token` pairs with commas between them |
| `HOST`, `PORT` | Where it listens, which is 127.0.0.1:8080 by default |
| `DATA` | The folder for its data, which is `data` by default |
| `ASSET_HOSTS` | The hosts that serve this store, as in `cdn.shop.example`. If builds write absolute URLs, set it before the first upload. To change it later, see [Upgrading](#upgrading) |

## An incident
Going on from the first example, r2 goes live and breaks the checkout:

```bash
api PUT /assets/app.2.js --data-binary 'throw "oops"'
#> {"name":"app.2.js",…}
api PUT /releases/r2 --json '{"entries": ["app.2.js"]}'
#> {"id":"r2",…}
api PUT /live --json '{"release": "r2"}'
#> {"release":"r2"}
```

Roll back first, since the live release can't be withdrawn. Pin the good release, so that attempts at a fix can't push it out. Then withdraw the bad one, so that a retried deploy is refused:

```bash
api PUT /live --json '{"release": "r1"}'
#> {"release":"r1"}
api PUT /releases/r1/pin --json '{"reason": "last good checkout"}'
#> {"id":"r1",…,"pinned":{"by":"ann",…},…}
api PUT /releases/r2/withdrawal --json '{"reason": "breaks checkout"}'
#> {"id":"r2",…,"withdrawn":{"by":"ann",…},…}
api PUT /live --json '{"release": "r2"}'
#> {"error":"withdrawn",…,"reason":"breaks checkout"}
```

Each storefront's next report tells it which tabs to reload. Once a fix has proved itself, unpin:

```bash
role=storefront api POST /visits --json '{"releases": ["r1", "r2"]}'
#> {"unknown":[],"reload":["r2"]}
api DELETE /releases/r1/pin
#> {"id":"r1",…,"pinned":null,…}
```

**Withdrawing doesn't stop files from being served.** They stay until a cleanup finds that nothing keeps them, and other releases may still use them.

- **A withdrawn release** loses its `rollback` and `declared` holds, and each older release moves up a place. Its visitors, earlier or later, still keep it, and its files keep their own grace periods.
- **A pin** never runs out, and neither uses nor frees a place for rollback. A release that has never been live can have one, such as a sale that's prepared weeks ahead.
- A release's `withdrawn` and `pinned` are each null or `{"by": the token's name, "at": …, "reason": …}`. The three routes reply with the release, and doing the same again changes nothing. To change a pin's reason, unpin the release first.
- **`reload`** has each known release in the report that's withdrawn or is missing files, once, in the report's order. It never has the live release, whose tabs would reload forever. The report is saved first, and those releases count as visited too.

## Silent storefronts
If reports stop arriving, the store can't tell which releases still have visitors. The storefronts are *silent* if no `POST /visits` with a storefront's token has been accepted in the last `report_silence_seconds`. A new store starts out that way.

An empty report counts, so send one even when nobody is shopping. A builder's or an operator's report keeps its releases, but doesn't end a silence. Setting `report_silence_seconds` to 0 turns the check off.

During a silence, `POST /cleanup` gets 409 `storefronts_silent`, and one that's under way stops before its next batch. The reply has `last_report_at`, which is a time or null, and the files and bytes that this call had already `collected`.

The check has three limits:
- Any one storefront's report ends a silence. So **after an outage, wait for all of them to report before cleaning up.**
- If `report_silence_seconds` is more than `visit_window_seconds`, a visit can run out before a silence begins, and an open tab can then lose its files.
- Setting the server's clock back can make an old report recent again, and so end a silence.

## Upgrading
1. **Take a backup.** Older builds refuse the data once it has been upgraded.
2. Start the new build, with some room on the disk. Before it serves requests, it does whichever of these the data needs:
   - It indexes older files by hash, so that they can be reused. That takes about a second for 100,000.
   - It numbers older deploys, which puts the last 100 in their true order. Any before those stay in the order of their times.
3. **Send the kept releases' text files again before the next cleanup,** since a file is only scanned when it's sent. Their hashes will do. Do this after a change to `ASSET_HOSTS` too, or a stored style sheet can go live without a picture that it needs from the new host.

A name may gain references when it's sent again, but never loses one. So a file that an earlier build stored needs a new name to lose a wrong reference, such as the `util.js` that those builds took `import "./util.js"` in `v3/app.js` to mention.

A store from before the check for silence starts out silent, as a new one does.

## Limits
These are known, and aren't fixed. Other gaps are under [Mentioned](#mentioned), [Not found](#not-found), [Silent storefronts](#silent-storefronts) and [Upgrading](#upgrading).

A scan can miss a file that's needed. Declare such a file as an entry.
- **HLS variables aren't filled in.** A release can go live without the segment `{$q}/seg1.ts`, and a cleanup can take it.
- **Some imports and URLs are only mentioned,** so a release can go live without them:
  - `import "./t.js"` with no semicolon, if the next line begins with `+`.
  - Any URL in an `.xhtml` page.
  - A URL in an attribute that has a placeholder anywhere in it, as in `src="t.png?v={{v}}"` or `style="background:url(t.png);width:{{w}}px"`.

A scan can block a good release, and nobody can overrule a reference.
- **A whole path is needed even if no browser would fetch it.** A `.json` manifest with `"/assets/app.js": "/assets/app.3f.js"` needs `app.js`. So does an import of that name, even if an import map replaces it.
- **A chance mention counts.** A script that mentions a name that was cleaned up can't go live until that file is uploaded again.
- **A failed build can block a rollback, even to a pinned release.** If it uploads a mentioned name without what that needs, every release that mentions it is incomplete until the rest is uploaded.

Some files can't be stored or fetched.
- **Large text that isn't UTF-8 can get 500,** for lack of memory, whether it's uploaded or reused. A feed in Windows-1251 is accepted at 24 MiB, but not at 28 MiB.
- **Many quoted numbers or times can get 422 `too_many_references`,** since each may be taken for a name. That happens to 34,000 places such as `{"lat":"50.000010","lng":"8.000010"}` in `v1/data/pickup.json`, or to 70,000 times there. Unquoted numbers don't count.
- **A reuse accepts a name that has `..;` as a part,** as in `..;/b.png`, though fetching or uploading it gets 400 `odd_path`.
- **The URL `100%.png` counts as a reference to that name,** so its page goes live, but only `100%25.png` fetches it.

One odd id can lose a whole report, and the ids come from shoppers' browsers.
- **An id that's an object with a repeated key,** such as `{"a":1,"a":2}`, gets 400.
- **An id that takes the report over 64 KiB** gets 413.

History and the clock matter too.
- **Listing rollbacks slows with every deploy,** since no release is ever forgotten. With 100,000 entries in each, it took 2 s after 12 deploys and 25 s after 1,500, and it gets 504 at 30 s. It stays quick if `?limit=` is less than the number of releases that it has to show.
- **`GET /releases` goes by the clock,** so quick declarations can be out of order.
- **A clock that's briefly far ahead does lasting harm.** A cleanup at that time can take the files of a build in progress. The later times also stand once it's set back, so what was uploaded, declared or visited meanwhile is held for that much longer.

## What's proved, and what's only tested
The rules on deploys, names and cleanups are proved, for the references that the scans recorded. **Finding those references is only tested.** If a scan misses one, a release can go live without that file, and a cleanup can take it.

All of the proofs have these limits too:
- They leave out a mention of a name that was never uploaded.
- They don't show that a request finishes. One that the rules allow can still fail for lack of time, memory or disk.
- Times are by the server's clock, so one that jumps ahead ends holds early.
- They assume that the store's tables work as documented, that data from older builds followed the same rules, and that two contents with one SHA-256 are the same.

### Proved for every change
These hold for every change that any route can make, and are also checked as each is saved.

Files:
- A name's hash never changes and is never forgotten, and only bytes with that hash are stored under it. It never loses a reference.
- A file is indexed by its own hash whenever it's stored or sent again.
- No file is removed while a kept release or a recent upload reaches it.

Releases and deploys:
- A release's entries never change.
- A release only goes live if every file that it reaches at that moment is stored. A later upload can make it reach a missing file, even while it's live or pinned (see [Limits](#limits)).
- A deploy gives the incoming release a number above the last one that was given. Once any have been given, nothing else changes a release's number. That `GET /rollbacks` follows those numbers is only tested.
- Only a deploy changes the replaced releases, except to take out a withdrawn release. The outgoing release goes first and counts as visited, the incoming one is taken out, and the others keep their order, up to 100 in all.

Withdrawals and pins:
- A withdrawal is never changed or undone, and a withdrawn release is never live, pinned or among the replaced releases.
- A pin is never edited. It can only be removed, by a change that leaves the release's times and withdrawal as they were.

Times and silence:
- The time of a visit, a declaration or a stored file's upload is never forgotten or moved back, and is only ever set to the present.
- No file is removed by a change that begins while the storefronts are silent.
- The time of the last report is only set with a storefront's token, and only to the present. No other caller's change ends a silence, except a new policy. A clock that's set back can.

It's also proved that no change but a new policy makes a release or an upload stop being held sooner than it would have. There are three exceptions:
- Deploying a release that has no `rollback` hold can end the oldest such hold. If `rollback_releases` is 0, it's the outgoing release that loses its hold.
- A release that's unpinned may stop being held.
- So may one that's withdrawn, but not until its visits have run out.

### Proved of the functions that decide
Uploads and declarations:
- An upload is refused as taken just if its name has had another hash, and a declaration just if its id has another set of entries. Those refusals change nothing.
- Looking up a hash for a reuse says that the name is taken just if its hash differs. Otherwise, once older files have been indexed, it finds bytes just if a stored file has that hash, and they have that hash.
- An upload that's accepted, whether its bytes were sent or found, leaves its name with those bytes. It changes no other file's bytes, references or time of upload.
- An upload that's accepted adds just the references that its scan found, even to an old name.
- An upload or a declaration that's accepted starts its grace period, or starts it again. A withdrawn release has none.

Deploys, withdrawals and pins:
- A declared release is allowed to go live just if it has all of its files and isn't withdrawn. A refusal changes nothing.
- A release is judged safe to roll back to just if it was once live, isn't now, isn't withdrawn, and has all of its files.
- A declared release can be withdrawn just if it isn't live or pinned. That only marks it and takes it out of the replaced releases. Its visitors keep its files for as long as they would have.
- A declared release can be pinned just if it isn't withdrawn, and has all of its files or is already pinned. All that it reaches is then kept for as long as it's pinned. Pinning and unpinning change nothing but the pin.
- A withdrawal or a pin that's refused or repeated changes nothing.

Reports:
- Every known release in a report counts as visited from that moment, and just the others are returned as unknown. No other release's times change.
- A reported release is to `reload` just if it's known, isn't live, and is withdrawn or missing a file.

Cleanups:
- A batch of a cleanup is refused, and the plan is `blocked`, just if the storefronts are silent.
- However long reports stop for, a release that has all of its files loses none if it was visited at or after the very last report from any storefront. That doesn't cover one that only another storefront's earlier report named. `report_silence_seconds` has to be above 0, and no more than the visit window.
- When a cleanup finishes, no file is left that nothing kept reaches, so stray cycles are gone. Each batch before its last removes a file.
- A file that's listed in the plan is marked `keep` just if something kept reaches it.

### Checked as each change is saved, but not proved
Only an operator changes the policy, or withdraws, pins or unpins a release.

### Only tested
- The scanners, and that a hash is the SHA-256 of the whole file.
- That each route reads its request and passes it to those functions. That includes a reuse uploading the bytes that it found or else changing nothing, and a cleanup going on to its last batch.
- That a start indexes all older files, and numbers older deploys in their order.
- That a storefront's accepted reports, and none of its other requests, set the time of the last report.
- That a stored file can be fetched, and is served with its own bytes.
- The other replies: which refusal is given, the order of holds, the pages and order of `GET /rollbacks`, that `reload` is in order with no repeats, and the plan's totals, pages and explanations.
- Roles, that tokens don't leak, races, and surviving crashes and bad disks.

## Speed
| Job | Rough time |
|-|-|
| Deploying a release of 100,000 files | 1 s |
| The plan, with that release | 1 or 2 s |
| Collecting as many files again | 20 s |
| Listing rollbacks | 0.2 s for each such release |
| Uploading 32 MiB of text | 1 s, or up to 5 s if it's one long string that's full of paths |
| Reusing a file | As long as uploading it from the same machine, which for a small one is under 1 ms with 100,000 stored |
| A report of 30 releases with 2,000 files each | 0.25 s, and less if they share files |

slow/menus.py times pages that each have the same 200 links, on 4 cores:

| Stored | Request | Time |
|-|-|-|
| 20,000 live pages | A cleanup of 500 pictures of 1 MiB | 4.8 s |
| 40 kept releases of 5,000 pages | A cleanup of one file | 4.6 s, which a report and a rollback wait for |
| | The plan, or one file's explanation | 2.6 s, or 4.5 s |
| 100,000 pages | Declaring them, and then deploying them | 0.8 s, and 2.2 s |

Each batch of a cleanup, which is 5,000 files or 64 MiB, reads the references of all kept files twice. That takes about 2.3 s for each 100,000 such pages. A name that only one file mentions costs more, about 0.15 s for each 100,000.

Under load:
- Other writes wait for a deploy, a withdrawal, a pin, an unpinning and each batch of a cleanup, but not for a report's `reload`.
- Reuses take turns once they have 80 MiB in hand between them.
- A file is read whole even for a range, a HEAD or a 304. If 64 callers do that to a 32 MiB file, they delay other shoppers by a second, so put a CDN in front.
- A cleanup needs memory too. If that has run out and it gets 503, raise `STET_MEMORY`.

## The code
| Where | What's there |
|-|-|
| src/state.stet | The stored data, and the list of the parts that may change it. Start reading here |
| src/rules/ | The rules that every change has to follow, by subject. src/state.tests breaks each on purpose |
| src/assets.stet, releases.stet, visits.stet and cleanup.stet | The routes |
| src/references/ | The scanners, starting at references.stet. Their tests hide generated names in each kind of file |
| src/upgrades.stet | What a start does to older data |
| src/scenes/ | Tests of the whole server, by subject. model.tests compares it with a plain model |
| test/ and slow/ | Scripts that run the largest inputs, and this page's examples, through the built program |

NOTES.md lists the rules that must always hold, and the smaller ones that this page leaves out. To check a change, run `stet prove --thorough` and `stet test --thorough --scripts`.
