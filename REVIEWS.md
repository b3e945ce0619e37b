# Reviews

## 2027-01-07, at 4ecb21d
Tried on the built server, with 4 cores: about 100 ways to write a reference, most followed by a deploy and a cleanup; about 200 odd names, each reused, sent and fetched; text files of up to 32 MiB, sent and reused; stores of up to 200,000 files or 4 GB; odd reports, ranges and the plan's pages; strangers and lower roles; uploads and data files that were cut short; and 12 callers who raced uploads, reuses, deploys and cleanups through 12 kills. No name served other bytes, and no acknowledged name was lost. Not tried: a real full disk, a clock that moves, or an older build's data.

### Bugs, worst first
Unless it says otherwise, each starts from a new store whose policy has all four fields at 0.

1. **With many pages that have a menu, a cleanup takes minutes, and then cleanups and deploys fail.** Each page is named like `v1/p/7.html`, is an entry of its release, and has the same 200 links, from `<a href="/category/0.html">` to `/category/199.html`. The visit window is a day, with 10 rollback releases.
   - One live release has 50,000 pages, each of which also links to a style sheet and ten other pages. 2,000 pictures of 1 MiB are left over. `POST /cleanup` took **620 s**, and reports waited up to 23 s. The plan took 12 s, and collecting the same pictures from a store with no pages took 4 s.
   - Releases of 5,000 pages go live in turn, and one file of 3 bytes is left over. After 30 of them, collecting it took 60 s, and a report waited 59 s. After 40, with an upload and a rollback sent meanwhile, the cleanup got **503** after about a minute and removed nothing, in both of two tries.
   - A release of 100,000 of those pages, all stored, took 18 s to declare. `PUT /live` got **503** after 30 s.

   Each should succeed, in seconds. README.md says that with 100,000 files a deploy takes about a second and a cleanup 20 s, and rule 4 of NOTES.md says that a cleanup takes every file that isn't kept.

2. **A cleanup takes the parts of a live DASH video.** `v.mpd` is the live release's entry, and its `<Representation>` holds `<BaseURL>hd/</BaseURL><SegmentList><SegmentURL media="seg1.mp4"/></SegmentList>`. `hd/seg1.mp4` was uploaded, and after a cleanup it gets 410. So does `seg-1.m4s` with `<SegmentTemplate media="seg-$Number$.m4s"/>`. A player fetches both, so SPEC.md says to keep them. src/formats.stet lists `.mpd`, and README.md's "Not found" only warns of such names in scripts.

3. **A cleanup takes a live script's source map if its name has a bracket or a `$`.** The live entry `[id]-3f9a.js` ends with `//# sourceMappingURL=[id]-3f9a.js.map`. That map was uploaded, and after a cleanup it gets 410. So do `products.$id-3f9a.js.map`, and `t (1).css.map` from a CSS comment, while `app-3f9a.js.map` stays. Bundlers name routes' chunks that way. All should stay, since NOTES.md says that a mention counts even in a comment, and "Not found" covers none of them.

4. **A release goes live without a file that it imports or shows.** Each of these is a release's only file. Its upload has empty `needs`, `PUT /live` gets 200, and the file that it names gets 404. The deploy should get 409 `incomplete`, since README.md counts imports, `src` and inline code as needed.
   - `a.js`: `import(fr?"./fr.js":"./en.js")`
   - `a.js`: `x=1./2;import("./en.js")`, though with `1.0/2` it gets 409
   - `a.html`: `<button onclick="import('./en.js')">`
   - `a.html`: `<iframe srcdoc="<img src=t.png>"></iframe>`

5. **A large feed that isn't UTF-8 gets 500.** Repeat the line `<o>красные кроссовки для бега &amp; ходьбы по городу</o>` in Windows-1251 for 28 MiB, and upload it as an `.xml`. It should get 201, as it does at 24 MiB, or else 422 `not_plain_text`. It gets 500 `unsure`, for going over a request's memory. At 32 MiB a reuse does too, and so does an `.html` of such text.

6. **A reuse takes a name that can't be fetched.** With `abc` stored, reusing `..;/b.png` gets 201, and a release with that entry goes live. But fetching or uploading that name gets 400 `odd_path`, even with the `;` escaped. The ticket says that a reused file serves its bytes, so it should either be served or get 400 `bad_name`.

7. **One odd id still loses a whole report.** With `v` declared, `POST /visits` with `{"releases":["v",{"a":1,"a":2}]}` gets 400, and `v`'s `visited_at` doesn't move. It should get 200 and count `v`, since NOTES.md says that an id that isn't a string is taken as it's written.

### Known gaps, for the owner to decide
README.md or NOTES.md names each of these, and some were accepted before. I saw each happen.
- **A cleanup takes live files that aren't entries,** if only these name them: `"chunk."+h+".js"`, a service worker's `define(["./workbox-3f9a"],f)`, a `.glb` model, `red shoe.png` in a `.csv`, or `“t.png”` in curly quotes. And a release whose `fetch("a.json")` has no file goes live.
- **A wrong guess blocks a good release.** The import map `{"imports":{"/assets/app.js":"/assets/app.3f.js"}}` with an import of the first name, or a `.json` manifest with that pair, gets 409 for `app.js`, which no browser would fetch.
- **A failed build can block the rollback to a pinned release.** Its script has `// see worker.js`, and a later build uploads a `worker.js` whose import is missing. The rollback gets 409.
- **An open tab can lose its files** when reports stop, if `report_silence_seconds` is more than the visit window. So can it after a long outage, once any one storefront sends an empty report.
- **One id of 66,000 bytes loses its whole report,** with 413, and the ids come from shoppers' browsers.
- **After `ASSET_HOSTS` gains a host,** a stored style sheet goes live without the picture that it needs from there, unless it's sent again first.
