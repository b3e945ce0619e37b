# Storefront assets

An HTTP asset store for frequent deploys. Builds upload files under permanent names and declare each release's entry files. The store finds the references between files, refuses a deploy that's missing one, and keeps old files for as long as open tabs or rollbacks may need them.

## Running it

    stet build
    export STOREFRONT_TOKENS=shop:change-me-storefront BUILDER_TOKENS=ci:change-me-builder OPERATOR_TOKENS=ann:[REDACTED]
    tmp/main

Each of those three is required, and is a list of `name:token` pairs with commas between them. `HOST` and `PORT` default to 127.0.0.1:8080, and `DATA` to the folder `data`. If builds write absolute URLs, list the hosts that serve this store in `ASSET_HOSTS`, as in `cdn.shop.example`, before the first upload.

In another shell:

    api() { curl -s -H 'authorization: Bearer [REDACTED]' -X "$1" "127.0.0.1:8080$2" "${@:3}"; echo; }
    api PUT /assets/app.1.js --data-binary 'import "./cart.1.js"'
    api PUT /releases/r1 --json '{"entries": ["app.1.js"]}'
    api PUT /live --json '{"release": "r1"}'      # 409: cart.1.js is missing
    api PUT /assets/cart.1.js --data-binary 'export const cart = []'
    api PUT /live --json '{"release": "r1"}'
    api POST /visits --json '{"releases": ["r1"]}'
    api GET /cleanup/files/cart.1.js              # kept by r1, through app.1.js
    api POST /cleanup

## Routes
A builder may also do what a storefront may, and an operator may do everything.

| Route | Who | What it does |
|-|-|-|
| `GET /assets/NAME` | anyone | Serves a file, cacheable for good. 410 if it was cleaned up |
| `PUT /assets/NAME` | builder | Stores the body, of up to 32 MiB. 409 if the name has ever had other bytes |
| `PUT /releases/ID` | builder | Declares `{"entries": […]}`. 409 if the id has other entries |
| `GET /releases/ID` | builder | Shows its entries, its `missing` files and the holds that it's `kept_by` |
| `GET /releases` | builder | Lists releases, most recently declared first |
| `PUT /live` | builder | Deploys, or rolls back to, `{"release": ID}`. 409 with the `missing` files |
| `GET /rollbacks` | builder | Lists the once-live releases whose files are all here. One with an empty `kept_by` may not survive the next cleanup |
| `GET /live` | storefront | Names the live release |
| `POST /visits` | storefront | Reports `{"releases": […]}` that have visitors, and returns the `unknown` ids. Send it every few minutes |
| `GET /cleanup` | operator | The plan: totals, and each file with its strongest reason to stay. `?action=keep` or `collect` filters it |
| `GET /cleanup/files/NAME` | operator | Every release that keeps one file, each with a chain of references |
| `POST /cleanup` | operator | Removes what nothing keeps at that moment. Nothing is removed otherwise |
| `GET /policy`, `PUT /policy` | operator | `visit_window_seconds` (86400), `rollback_releases` (10, at most 100) and `build_grace_seconds` (21600) |

A list takes `?limit=`, and `?from=` with the `next` of the page before. An error is `{"error": CODE, "message": …}`. `GET /healthz` is a readiness check.

A file is kept if it can be reached from a release that's `live`, one of the last few for `rollback`, `visited` within the window or `declared` within the grace period, or from a file `uploaded` within the grace period.

## References
A file's extension decides its type and how it's scanned.
- **Needed:** what a browser fetches. That's `url()`, `@import` and `image-set()` in CSS; imports and `new URL(…, import.meta.url)` in scripts; `src`, `srcset`, fetched links, import maps and inline code in HTML and SVG; a web manifest's pictures; and a whole string or attribute such as `"/assets/logo.png"`.
- **Mentioned:** any other text that looks like a file's path, such as a bundler's list of chunks. It counts just as a needed file does, once a file has been uploaded under that name.
- **Not found:** a name that a script puts together, as in `"chunk." + hash + ".js"`. **Declare those files as entries,** or they'll be cleaned up. Declaring all of a build's output is always safe.

## What's proved, and what isn't
"Reach" here means a chain of any length through the references that were recorded at upload. **Finding those references is only tested.** The proofs take the store's tables to work as documented, and two contents with one SHA-256 to be the same.

Proved for every change that any route can make, and also checked as each is saved:
- A release only goes live if every file that it reaches is stored.
- A name's hash never changes and is never forgotten, and only bytes with that hash are stored under it.
- No file is removed while a kept release or a recent upload reaches it.
- A release's entries never change.

Proved of the functions that decide:
- A declared release with all of its files can always go live, and an upload is only refused as taken if its hash differs.
- When a cleanup finishes, no file is left that nothing kept reaches, so stray cycles are gone.
- A reported release counts as visited from that moment. So does one that's replaced, which also becomes the first rollback release.
- A release is judged safe to roll back to just if it was once live, isn't now, and has all of its files.

Only tested: the scanners, the routes' replies (including the bytes served, the plan and its explanations), the order of the older rollback releases, roles, races, and surviving crashes and bad disks. src/model.tests compares the server with a plain model, and test/largest.py runs the largest inputs through the built program.

## Size
With 100,000 files in a release, a deploy takes about a second, the plan one or two, and collecting as many again 20 s. Other writes wait for a deploy and for each batch of a cleanup. A file is read whole even for a range, so put a CDN in front of large videos.

Start reading at src/state.stet, which has the data and its rules.
