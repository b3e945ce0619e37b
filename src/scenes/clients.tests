// The callers and requests that the scenes share.
import codec
import json
import sha256
import server/scenarios { Reply, TestClient, anonymous, as_user }

pub const token_settings: List<Text> = [
  "STOREFRONT_TOKENS=storefront:storefront-token-for-tests",
  "BUILDER_TOKENS=builder:builder-token-for-tests",
  "OPERATOR_TOKENS=operator:operator-token-for-tests,ops:ops-token-for-tests",
]

pub fn signed_in(name: Str) -> TestClient {
  as_user(name).with_header("authorization", "Bearer {name}-token-for-tests")
}

pub fn storefront() -> TestClient { signed_in("storefront") }
pub fn builder() -> TestClient { signed_in("builder") }
pub fn operator() -> TestClient { signed_in("operator") }

// ## Replies

pub fn is_conflict(reply: Reply, code: Str) -> Bool {
  reply.status() == 409 and reply.text_at("error") == code
}

// Returns one field of each item in one of a reply's lists.
pub fn field_of_each(reply: Reply, list: Str, field: Str) -> List<Text> {
  List.filled_by(reply.int_at("{list}.size"), i => reply.text_at("{list}.{i}.{field}"))
}

// ## Files

// Returns a file's name as it's written in a URL.
pub fn escaped(name: Str) -> Text { name.percent_encode().replace("%2F", "/") }

pub fn upload(name: Str, contents: Str) -> Reply {
  builder().call_with_bytes("PUT", "/assets/{escaped(name)}", contents)
}

pub fn fetch(name: Str) -> Reply { anonymous().get("/assets/{escaped(name)}") }
pub fn is_served(name: Str) -> Bool { fetch(name).status() == 200 }

pub fn hash_of(contents: [u8]) -> Text { codec.hex(sha256.sha256(contents)) }

pub fn reuse(name: Str, hash: Str, by: TestClient = builder()) -> Reply {
  by.post("/reuse", json.object().put("name", name).put("sha256", hash).finish())
}

// ## Releases

pub fn declare(id: Str, entries: [Text]) -> Reply {
  builder().put("/releases/{id}", json.object().put("entries", entries).finish())
}

pub fn go_live(id: Str) -> Reply {
  builder().put("/live", json.object().put("release", id).finish())
}

pub fn live() -> Text { storefront().get("/live").text_at("release") }
pub fn shown(id: Str) -> Reply { builder().get("/releases/{id}") }

pub fn reasons_to_keep(id: Str) -> List<Text> {
  field_of_each(operator().get("/releases/{id}"), "kept_by", "reason")
}

pub fn releases_at(path: Str) -> List<Text> {
  field_of_each(operator().get(path), "releases", "id")
}

pub fn rollbacks() -> List<Text> { releases_at("/rollbacks") }

pub fn withdraw(id: Str, reason: Str = "broken") -> Reply {
  signed_in("ops").put("/releases/{id}/withdrawal", json.object().put("reason", reason).finish())
}

pub fn pin(id: Str, reason: Str = "known good") -> Reply {
  signed_in("ops").put("/releases/{id}/pin", json.object().put("reason", reason).finish())
}

pub fn unpin(id: Str) -> Reply { signed_in("ops").delete("/releases/{id}/pin") }

pub fn report_visits(ids: [Text], by: TestClient = storefront()) -> Reply {
  by.post("/visits", json.object().put("releases", ids).finish())
}

// ## Cleanups

pub fn set_policy(
  visit_seconds: Int,
  rollbacks: Int,
  grace_seconds: Int,
  silence_seconds: Int? = none,
) -> Reply {
  var policy = json.object()
    .put("visit_window_seconds", visit_seconds)
    .put("rollback_releases", rollbacks)
    .put("build_grace_seconds", grace_seconds)
  if silence_seconds is some(seconds) { policy = policy.put("report_silence_seconds", seconds) }
  operator().put("/policy", policy.finish())
}

// Returns how many files it removed.
pub fn run_cleanup() -> Int {
  reply = operator().post("/cleanup", "")
  expect reply.status() == 200
  reply.int_at("collected.files")
}

// Sends an empty report first, so that the storefronts aren't silent.
pub fn report_and_clean_up() -> Int {
  expect report_visits([]).status() == 200
  run_cleanup()
}

// Runs a cleanup, and returns its totals as JSON.
pub fn collected() -> Text { operator().post("/cleanup", "").json_at("collected") }

pub fn planned(action: Str) -> List<Text> {
  field_of_each(operator().get("/cleanup?action={action}"), "files", "name")
}

pub fn last_report_json() -> Text { operator().get("/cleanup").json_at("last_report_at") }
