// The routes that take files from builds and serve them to shoppers.
import codec
import error
import json { Json }
import settings
import server/http { Anyone, Request, Response }
import server/slots
import server/verbs { Verbs }
import ./access { Builder }
import ./formats { format_of, Format }
import ./names { Name }
import ./reach { File }
import ./references/finder { References, TooManyReferences }
import ./references/references { NotPlainText }
import ./state { database, State }

const max_file_bytes = 32 << 20

// How much stored data the running reuses may be loading, while the rest wait their turn. Two of
// the largest files still leave room for small ones.
const max_reused_bytes = 80 << 20

// The hosts that shoppers fetch this store's files from, such as a CDN's, in lower case.
pub data OwnHosts { names: List<Text> }

pub fn OwnHosts.from_settings() -> OwnHosts {
  names = settings.list("ASSET_HOSTS") else []
  if names.any(name => name.has('/') or name.has(':')) {
    fail settings.invalid("ASSET_HOSTS", "must be host names, with no scheme, port or path")
  }

  OwnHosts { names: names.map(name => name.lower_ascii()) }
}

pub fn add_routes(edit router: http.Router<Text>) {
  // The storefront is on another origin, and its modules and fonts are fetched under CORS.
  router.any_origin(group => group.read("GET /assets/*", download))
  router.with(http.Options { max_body: max_file_bytes, cpu: 30s }, group => {
    group.write("PUT /assets/*", upload)
  })

  // The request is small, but the file that it scans may be as large as any upload.
  router.with(http.Options { cpu: 30s, time_limit: 5m }, group => group.write("POST /reuse", reuse))
}

data FileView is Json { name: Text, sha256: Text, size: Size, needs: List<Text> }

fn view_of(state: State, name: Str) -> FileView {
  file = error.found(state.files.get(name))
  FileView { name, sha256: file.sha256, size: file.size, needs: file.references.needs }
}

type Scan = found(References) | not_plain_text | too_many_references

fn scan(name: Str, bytes: [u8], own_hosts: OwnHosts) -> Scan {
  Scan.found(references.find(name, bytes, own_hosts.names)) catch e {
    match e {
      NotPlainText(_) => :not_plain_text
      TooManyReferences(_) => :too_many_references
    }
  }
}

// Only a new name is refused for its scan. So a file that was once accepted can always be restored,
// even if the scanners have since become stricter.
fn references_for(known: File?, scanned: Scan) -> References {
  match scanned {
    :found(found) => found
    _ if known is some(file) => file.references
    :not_plain_text =>
      fail error.new(422, "Send text as UTF-8, and uncompressed.", code: "not_plain_text")
    :too_many_references =>
      fail error.new(422, "It names too many files.", code: "too_many_references")
  }
}

// A name is for good, so it mustn't go to a part of a file, or to a file in some wrapping.
fn sends_whole_file(request: Request) -> Bool {
  (request.header("content-encoding") else "identity").equals_no_case_ascii("identity")
    and request.header("content-range") is none
    and request.media_type() != "multipart/form-data"
}

fn checked_name(text: Str) -> Name {
  Name.of(text) else fail error.bad_request("That can't be a file's name.", code: "bad_name")
}

fn name_taken() -> error.Error {
  error.conflict("That name stands for other bytes.", code: "name_taken")
}

fn save_file(edit state: State, name: Str, bytes: [u8], scanned: Scan, now: Moment) -> Response {
  found = references_for(state.files.get(name), scanned)
  match state.upload(name, bytes, found, now) {
    :created => http.json_of(201, view_of(state, name))
    :repeated => http.json_of(200, view_of(state, name))
    :taken => fail name_taken()
  }
}

fn upload(by: Builder, request: Request, path: http.Rest, body: http.Body) -> Response {
  name = checked_name(path.text)
  if not sends_whole_file(request) {
    fail error.new(
      415,
      "Send the whole file as the body, with no encoding.",
      code: "not_whole_file",
    )
  }

  own_hosts = settings.Given<OwnHosts>.get()
  scanned = request.compute(() => scan(name, body.bytes, own_hosts))
  database.write(request, by.caller, (state, tx) => {
    save_file(edit state, name, body.bytes, scanned, tx.now)
  })
}

fn parse_hash(text: Str) -> Text? {
  digest = try codec.from_hex(text)
  if digest.size == 32 { codec.hex(digest) } else { none }
}

// The hash is required too, but a bad name is reported first.
data Offer is Json { name: Text, sha256: Text = "" }

fn reuse(by: Builder, request: Request, offer: Offer) -> Response {
  name = checked_name(offer.name)
  sha256 = error.check_field("sha256", parse_hash(offer.sha256), "must be 64 hexadecimal digits")

  // The server limits the memory that uploads hold between them, but only counts their bodies.
  size = database.state().stored_with(sha256)?.1.size else 0
  reply = slots.run_when_free_by_size("reuse", size, max_reused_bytes, forever, () => {
    save_from_hash(by, request, name, sha256)
  })

  reply else fail error.unavailable("too many large files are being reused")
}

fn save_from_hash(by: Builder, request: Request, name: Str, sha256: Str) -> Response {
  // The same bytes have other references in another folder, or under another extension.
  own_hosts = settings.Given<OwnHosts>.get()
  scan_if_stored = database.read(request, state => {
    :found(bytes) = state.bytes_for(name, sha256) else return none
    some(scan(name, bytes, own_hosts))
  })

  // This looks again, since a cleanup or another build may have come in between. A refusal is made
  // here too, so that a repeated idempotency key gets its first reply instead.
  database.write(request, by.caller, (state, tx) => {
    match state.bytes_for(name, sha256) {
      :found(bytes) if scan_if_stored is some(scanned) =>
        save_file(edit state, name, bytes, scanned, tx.now)
      :taken => fail name_taken()
      else => fail error.new(404, "No stored file has that hash. Send it.", code: "bytes_needed")
    }
  })
}

// Pages and workers are the retailer's own code, and run as they were built. This origin has no
// cookies for them to use.
const run_as_built = "script-src * blob: data: 'unsafe-inline' 'unsafe-eval'; object-src *; base-uri *; frame-ancestors *"

fn response_for(format: Format, take bytes: List<u8>) -> Response {
  if format is :script | :page {
    http.any_asset(format.media_type, bytes).script_policy(http.any_script_policy(run_as_built))
  } else {
    http.bytes(200, format.media_type, bytes)
  }
}

fn download(_: Anyone, request: Request, path: http.Rest) -> Response {
  name = path.text
  (sha256, bytes) = database.read(request, state => {
    file = error.found(state.files.get(name))
    (
      file.sha256,
      state.contents.get(name) else fail error.new(410, "It was cleaned up.", code: "collected"),
    )
  })

  var response = response_for(format_of(name), bytes)
    .header("cache-control", "public, max-age=31536000, immutable")
    .header("etag", "\"{sha256}\"")
  response.apply_conditions(request)
  response
}
