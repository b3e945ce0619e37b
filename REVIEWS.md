# Reviews
Bugs 1 to 4 and 8 have since been fixed, and so has the order of `GET /rollbacks` in the last known gap. The rest are open.

## 2027-01-07, at 4ecb21d
Tried on the built server, with 4 cores: about 100 ways to write a reference, most followed by a deploy and a cleanup; about 200 odd names, each reused, sent and fetched; text files of up to 32 MiB, sent and reused; stores of up to 200,000 files or 4 GB; odd reports, ranges and the plan's pages; strangers and lower roles; uploads and data files that were cut short; and 12 callers who raced uploads, reuses, deploys and cleanups through 12 kills. No name served other bytes, and no acknowledged name was lost. Not tried: a real full disk, a clock that moves, or an older build's data.

### Bugs, worst first
Unless it says otherwise, each starts from a new store whose policy has all four fields at 0.

1. **With many pages that have a menu, a cleanup takes minutes, and then cleanups and deploys fail.** Each page is named like `v1/p/7.html`, is an entry of its release, and has the same 200 links, from `<a href="/category/0.html">` to `/category/199.html`. The visit window is a day, with 10 rollback releases.
   - One live release has 50,000 pages, each of which also links to a style sheet and ten other pages. 2,000 pictures of 1 MiB are left over. `POST /cleanup` took **620 s**, and reports waited up to 23 s. The plan took 12 s, and collecting the same pictures from a store with no pages took 4 s.
   - Releases of 5,000 pages go live in turn, and one file of 3 bytes is left over. After 30 of them, collecting it took 60 s, and a report waited 59 s. After 40, with an upload and a rollback sent meanwhile, the cleanup got **503** after about a minute and removed nothing, in both of two tries.
   - A release of 100,000 of those pages, all stored, took 18 s to declare. `PUT /live` got **503** after 30 s.

   Each should succeed, in seconds. README.md says that with 100,000 files a deploy takes about a second and a cleanup 20 s, and rule 4 of NOTES.md says that a cleanup takes every file that isn't kept.

2. **A cleanup takes the parts of a live DASH video.** `v.mpd` is the live release's entry, and its `<Representation>` holds `<BaseURL>hd/</BaseURL><SegmentList><SegmentURL media="seg1.mp4"/></SegmentList>`. `hd/seg1.mp4` was uploaded, and after a cleanup it gets 410. So does `seg-1.m4s` with `<SegmentTemplate media="seg-$Number$.m4s"/>`. A player fetches both, so SPEC.md says to keep them. src/formats.stet lists `.mpd`, and README.md's "Not found" only warns of such names in scripts.

3. **A cleanup takes a live script's source map if its name has a bracket or a `$`.** The live entry `[id]-3f9a.js` ends with `//# sourceMappingURL=[id]-3f9a.js.map`. That map was uploaded, and after a cleanup it gets 410. So do `products.$id-3f9a.js.map`, and `t (1).css.map` from a CSS comment, while `app-3f9a.js.map` stays. Bundlers name routes' chunks that way. All should stay, since NOTES.md says that a mention counts even in a comment, and "Not found" covers none of them.

4. **A release goes live without a file that it imports or shows.** Each of these is a release's only file. Its upload has empty `needs`, `PUT /live` gets 200, and the file that it names gets 404. The deploy should get 409 `incomplete`, since README.md counts imports, `src` and inline code as needed.
   - `a.js`: `import(fr?"./fr.js":"./en.js")`
   - `a.js`: `x=1./2;import("./en.js")`, though with `1.0/2` it gets 409
   - `a.html`: `<button onclick="import('./en.js')">`
   - `a.html`: `<iframe srcdoc="<img src=t.png>"></iframe>`

5. **A large feed that isn't UTF-8 gets 500.** Repeat the line `<o>красные кроссовки для бега &amp; ходьбы по городу</o>` in Windows-1251 for 28 MiB, and upload it as an `.xml`. It should get 201, as it does at 24 MiB, or else 422 `not_plain_text`. It gets 500 `unsure`, for going over a request's memory. At 32 MiB a reuse does too, and so does an `.html` of such text.

6. **A reuse takes a name that can't be fetched.** With `abc` stored, reusing `..;/b.png` gets 201, and a release with that entry goes live. But fetching or uploading that name gets 400 `odd_path`, even with the `;` escaped. The ticket says that a reused file serves its bytes, so it should either be served or get 400 `bad_name`.

7. **One odd id still loses a whole report.** With `v` declared, `POST /visits` with `{"releases":["v",{"a":1,"a":2}]}` gets 400, and `v`'s `visited_at` doesn't move. It should get 200 and count `v`, since NOTES.md says that an id that isn't a string is taken as it's written.

### Known gaps, for the owner to decide
README.md or NOTES.md names each of these, and some were accepted before. I saw each happen.
- **A cleanup takes live files that aren't entries,** if only these name them: `"chunk."+h+".js"`, a service worker's `define(["./workbox-3f9a"],f)`, a `.glb` model, `red shoe.png` in a `.csv`, or `“t.png”` in curly quotes. And a release whose `fetch("a.json")` has no file goes live.
- **A wrong guess blocks a good release.** The import map `{"imports":{"/assets/app.js":"/assets/app.3f.js"}}` with an import of the first name, or a `.json` manifest with that pair, gets 409 for `app.js`, which no browser would fetch.
- **A failed build can block the rollback to a pinned release.** Its script has `// see worker.js`, and a later build uploads a `worker.js` whose import is missing. The rollback gets 409.
- **An open tab can lose its files** when reports stop, if `report_silence_seconds` is more than the visit window. So can it after a long outage, once any one storefront sends an empty report.
- **One id of 66,000 bytes loses its whole report,** with 413, and the ids come from shoppers' browsers.
- **After `ASSET_HOSTS` gains a host,** a stored style sheet goes live without the picture that it needs from there, unless it's sent again first.

## 2027-01-07, a second review, at d102eea
The code is the same, so the bugs above stand. Tried on the built server: up to 2,700 wide releases in a row; a name that's used in two folders; about 65 more ways to write a reference, and data that only resembles one; 19,000 real files; README.md's `send`; two older builds' data, with 30,000 files and starts that were killed; a data folder that's linked, opened twice or replaced in use; slow and chunked uploads, a browser's headers and queries, and idempotency keys; a million entries, a chain of 60,000 pages, and paging through 5,000 deploys that raced; three cleanups at once; memory limits of 512 MB and 2 GB; and whether a cleanup frees the disk. A moving clock was only tried in a simulation. No name served other bytes, and the upgrades lost nothing. Not tried: a real full disk, or a real browser.

### Bugs, worst first
Unless it says otherwise, each starts from a new store whose policy has all four fields at 0.

8. **A complete release can't go live if a folder above once had a file of the same name.** Upload `old` as `util.js`, and let a cleanup take it. Upload `new` as `v3/util.js`, and `import "./util.js"` as `v3/app.js`, and declare both as r3. `PUT /live` gets **409** `incomplete`, for `util.js`, and a report of r3 is told to `reload`. Only the old file's bytes would get r3 live, and nobody may have them now. If `util.js` is still stored, it's kept as `live` instead, against rule 4 of NOTES.md. The same happens with `url(logo.png)` in `v2/a.css` and an old `logo.png`, and with `<img src="red shoe.png">` and an old `shoe.png`.

   The deploy should get 200. Each of those URLs means just one file, which is there. The owner accepted wrong guesses for mentions, but README.md calls these needed, and says that a mention is any *other* text. A shop that moves to a folder for each version would meet this, and declaring all of its output doesn't help.

9. **A cleanup takes a live HLS video's segments if its playlist has a variable.** `v.m3u8` is the live release's entry, with the lines `#EXTM3U`, `#EXT-X-VERSION:8`, `#EXT-X-DEFINE:NAME="q",VALUE="hd"`, `#EXTINF:4,` and `{$q}/seg1.ts`. `hd/seg1.ts` was uploaded, and after a cleanup it gets **410**. The release also goes live without it. It should be needed and kept: the playlist gives the whole name, README.md lists a playlist's parts as needed, and "Not found" doesn't warn of this.

10. **Listing rollbacks gets slower with every deploy, until it fails.** With 10 rollback releases, each release declares all of its output, as README.md advises: the same 100,000 pictures under `img/`, and its own `js/app.N.js`. They go live in turn, and a cleanup runs before each listing, so `GET /rollbacks` always has just 10 releases to show. It took 2 s after 12 deploys, 11 s after 500 and 25 s after 1,500. After 1,750, on an idle server, one try got **504** at 30 s, and two took 25 and 29 s. That's half a year at ten deploys a day. With 20,000 pictures it took 8 s after 2,700. It should stay at about 2 s, since it's the list that an operator needs in an incident, and no cleanup or policy forgets an old release. `?limit=9` takes 1.5 s, but `?limit=10` is as slow.

11. **A small data file that names no file is refused for naming too many.** `v1/data/pickup.json` is a list of 34,000 places such as `{"lat":"50.000010","lng":"8.000010"}`, with no number repeated, in 1.3 MB. It gets **422** `too_many_references`, so no release that needs it can go live. So does a catalog of 70,000 products there, each with its own time, as in `"updated":"2026-01-01T00:00:07.000Z"`. Both should get 201, as the places do with their numbers unquoted. NOTES.md's limit is on possible names, and a number or a time doesn't look like a file's path.

12. **A release goes live without a file that it loads, in more forms than bug 4's.** Each is a release's entry. `PUT /live` gets 200 although `t.js` or `t.png` was never uploaded, and should get 409 `incomplete`, since README.md counts imports, `src` and `url()` as needed.
    - `a.js`: `import "./t.js"` with no semicolon, and `+function(){}()` on the next line
    - `a.xhtml`: `<img src="/assets/t.png"/>`
    - `a.html`: `<img src="t.png?v={{v}}">`, or `<div style="background:url(t.png);width:{{w}}px">`, where the placeholder can't change which file is meant

13. **README.md's `send` skips or misnames files whose names are allowed.** With new bytes, `send '[id]-3f9a.js' f` and `send 'red shoe.png' f` each print an empty line, return 0 and upload nothing. `send 'shoe#2.png' f` uses up the name `shoe` for good. All three names then get 404. Each should be stored under the name that was given, since the ticket asks for this example for builds to follow.

### Known gaps, for the owner to decide
README.md or NOTES.md names each of these. I saw each happen.
- **A cleanup takes more live files that aren't entries:** a Lottie animation's picture, from `"u":"images/","p":"img_0.png"`; a script's `"viewer.data"`; a sitemap's `sitemap.xsl`; an `.m3u` playlist's `seg1.ts`; and `import "ui/cart.js"` under an import map's `"ui/":"/assets/v1/ui/"`.
- **A page with `<img src="100%.png">` goes live as complete,** but that URL gets 400.
- **A clock that's briefly a year fast does lasting harm** (simulated). One report and a cleanup took the files of a build in progress. Once the clock was right, a file uploaded meanwhile was held for a year, even with a grace period of 0. A release deployed meanwhile stayed first in `GET /rollbacks`, ahead of the one that was really live last, and no page warns of that.
