// Runs generated steps on the server and on a plain model of NOTES.md's rules, and compares them.
import json
import server/scenarios { Reply, TestClient, move_clock, power_loss, start }
import ./clients {
  builder, declare, escaped, fetch, field_of_each, go_live, hash_of, operator, pin, report_visits,
  reuse, rollbacks, run_cleanup, set_policy, storefront, token_settings, unpin, upload, withdraw,
}
import ../main

with scenarios

// c and d refer to each other, as do g and h, which no release reaches.
table Asset | needs: [Str] | mentions: [Str] {
  a         | ["c"]        | []
  b         | ["e"]        | ["d", "i"]
  c         | ["d"]        | []
  d         | ["c", "e"]   | []
  e         | []           | []
  f         | []           | []
  g         | ["h"]        | []
  h         | ["g", "f"]   | []
  i         | []           | []
}

table name_of(asset: Asset) -> Str {
  :a => "a/index.html"
  :b => "b/js/app.js"
  :c => "c/site.css"
  :d => "d/r+d.css"
  :e => "e/font.eot"
  :f => "f/café.png"
  :g => "g/icons.svg"
  :h => "h/data.json"
  :i => "i/shoe (1).xyz"
}

table source_of(asset: Asset) -> Str {
  :a             => `<!doctype html><link rel=stylesheet href="../c/site.css?v=1">`
  :b             => `load("/assets/e/font.eot", '<link href=d/r+d.css><x-view src="/assets/i/shoe (1).xyz">')`
  :c             => "\u{feff}@import '/assets/d/r+d.css';"
  :d             => `@import url(../c/site.css); @font-face { src: url("../e/font.eot?#iefix") }`
  :g             => `<svg><script href="../h/data.json"/></svg>`
  :h             => `["\/assets\/g\/icons.svg", "\/assets\/f\/caf\u00e9.png"]`
  :e or :f or :i => "\u{0} /assets/g/icons.svg"  // These aren't text, so that's no reference.
}

table Version | entries: [Str] {
  r1          | ["a"]
  r2          | ["b"]
  r3          | ["e", "f"]
  r4          | ["i"]
}

type Hours = Int where 0 <= it <= 3
type Count = Int where 0 <= it <= 2

type Step =
  | upload(Asset)
  | upload_other_bytes(Asset)
  | reuse(Asset)
  | reuse_hash_of(Asset, other: Asset)
  | declare(Version)
  | declare_other_entries(Version)
  | go_live(Version)
  | deploy(Version)
  | withdraw(Version)
  | pin(Version)
  | unpin(Version)
  | visit(Version)
  | visit_all
  | staff_visit(Version, is_operator: Bool)
  | set_policy(Hours, Count, Hours, silence: Hours?)
  | wait_and_clean_up(Hours)
  | wait_in_silence_and_clean_up(Hours)
  | set_clock_back(Hours)
  | lose_power

type Steps = List<Step> where it.size <= 24

type Model {
  hour: Int = 0,
  visit_hours: Int = 2,
  rollbacks: Int = 1,
  grace_hours: Int = 1,
  silence_seconds: Int = 900,
  last_report_hour: Int? = none,
  ever_uploaded: Set<Asset> = Set(),
  uploaded: Map<Asset, Int> = Map(),  // the stored files, and when
  declared: Map<Version, Int> = Map(),
  visited: Map<Version, Int> = Map(),
  withdrawn: Set<Version> = Set(),
  pinned: Set<Version> = Set(),
  deploys: List<Version> = [],  // every one that went through, oldest first
}

fn Model.reached(self, take names: List<Asset>) -> List<Asset> {
  var reached = names
  for _ in Asset.all {
    reached = Asset.all.filter(to => reached.any(from => {
      is_mentioned = from.mentions.has(to.name) and @ever_uploaded.has(to)
      from == to or (@ever_uploaded.has(from) and (from.needs.has(to.name) or is_mentioned))
    }))
  }

  reached
}

fn Version.entry_assets(self) -> List<Asset> { Asset.all.filter(asset => @entries.has(asset.name)) }

fn Model.is_whole(self, version: Version) -> Bool {
  @declared.has(version) and @reached(version.entry_assets()).all(asset => @uploaded.has(asset))
}

fn Model.is_usable(self, version: Version) -> Bool {
  @is_whole(version) and not @withdrawn.has(version)
}

fn Model.latest_first(self) -> List<Version> {
  var versions = List<Version>()
  for deployed in @deploys.reversed() { versions.push_unique(deployed) }
  versions
}

fn Model.reasons_to_keep(self, version: Version) -> List<Text> {
  var reasons = List<Text>()
  latest_first = @latest_first().filter(deployed => not @withdrawn.has(deployed))
  if latest_first.find(version) is some(age) and age <= @rollbacks {
    reasons.push(if age == 0 { "live" } else { "rollback" })
  }

  if @pinned.has(version) { reasons.push("pinned") }
  if @visited.get(version) is some(hour) and @hour - hour < @visit_hours { reasons.push("visited") }
  if not @withdrawn.has(version)
      and @declared.get(version) is some(hour)
      and @hour - hour < @grace_hours {
    reasons.push("declared")
  }

  reasons.sorted()
}

fn Model.kept(self) -> List<Asset> {
  held = Version.all.filter(version => not @reasons_to_keep(version).is_empty())
  recent =
    Asset.all.filter(asset => @uploaded.get(asset) is some(hour) and @hour - hour < @grace_hours)
  @reached(recent + held.flat_map(version => version.entry_assets()))
}

fn Model.upload(edit self, asset: Asset) {
  @count_upload(asset, upload(name_of(asset), source_of(asset)))
}

// e, f and i have the same bytes, so each can stand in for the others.
fn Model.reuse(edit self, asset: Asset, source: Str) {
  reply = reuse(name_of(asset), hash_of(source))
  if @ever_uploaded.has(asset) and source_of(asset) != source {
    expect reply.status() == 409
  } else if not @uploaded.any((stored, _) => source_of(stored) == source) {
    expect reply.status() == 404
  } else {
    @count_upload(asset, reply)
  }
}

fn Model.count_upload(edit self, asset: Asset, reply: Reply) {
  expect reply.status() == if @uploaded.has(asset) { 200 } else { 201 }
  @ever_uploaded.add(asset)
  @uploaded[asset] = max(@uploaded.get(asset) else @hour, @hour)
}

fn Model.declare(edit self, version: Version) {
  status = declare(version.name, version.entry_assets().map(asset => copy name_of(asset))).status()
  expect status == if @declared.has(version) { 200 } else { 201 }
  @declared[version] = max(@declared.get(version) else @hour, @hour)
}

fn Model.visit(edit self, version: Version) {
  @visited[version] = max(@visited.get(version) else @hour, @hour)
}

fn Model.report(edit self, versions: [Version], staff: TestClient? = none) {
  reply = report_visits(versions.map(version => "{version}"), by: staff else storefront())
  expect reply.int_at("unknown.size") == versions.count(version => not @declared.has(version))
  stale = versions.filter(version => {
    @declared.has(version) and @deploys.last() != version and not @is_usable(version)
  })

  expect reply.json_at("reload") == json.encode(stale.map(version => "{version}"))
  for version in versions {
    if @declared.has(version) { @visit(version) }
  }

  if staff is none { @last_report_hour = @hour }
}

fn Model.is_silent(self) -> Bool {
  has_recent_report = @last_report_hour is some(hour) and (@hour - hour) * 3600 < @silence_seconds
  @silence_seconds > 0 and not has_recent_report
}

fn Model.go_live(edit self, version: Version) {
  status = go_live(version.name).status()
  expect status == @status_for(version, @is_usable(version))
  if status != 200 { return }
  if @deploys.last() is some(outgoing) and outgoing != version { @visit(outgoing) }
  @deploys.push(version)
}

fn Model.status_for(self, version: Version, is_allowed: Bool) -> Int {
  if not @declared.has(version) { 404 } else if is_allowed { 200 } else { 409 }
}

fn Model.withdraw(edit self, version: Version) {
  status = withdraw(version.name).status()
  expect status == @status_for(version, @deploys.last() != version and not @pinned.has(version))
  if status == 200 { @withdrawn.add(version) }
}

fn Model.pin(edit self, version: Version) {
  status = pin(version.name).status()
  expect status == @status_for(version, @pinned.has(version) or @is_usable(version))
  if status == 200 { @pinned.add(version) }
}

fn Model.clean_up(edit self) {
  kept = @kept()
  garbage = Asset.all.filter(asset => @uploaded.has(asset) and not kept.has(asset))
  plan = operator().get("/cleanup?action=collect")
  expect field_of_each(plan, "files", "name").sorted() == garbage.map(asset => copy name_of(asset))
  expect plan.json_at("blocked") == "{@is_silent()}"
  expect (plan.json_at("last_report_at") == "null") == (@last_report_hour is none)
  for asset, _ in @uploaded {
    expect operator().get("/cleanup/files/{escaped(name_of(asset))}").text_at("action")
      == if kept.has(asset) { "keep" } else { "collect" }
  }

  if @is_silent() {
    expect operator().post("/cleanup", "").text_at("error") == "storefronts_silent"
    return
  }

  expect run_cleanup() == garbage.size
  @uploaded.retain((asset, _) => kept.has(asset))
}

fn Model.take_step(edit self, step: Step) {
  match step {
    :upload(asset) => @upload(asset)
    :upload_other_bytes(asset) => if @ever_uploaded.has(asset) {
      expect upload(name_of(asset), "other").status() == 409
    }
    :reuse(asset) => @reuse(asset, source_of(asset))
    :reuse_hash_of(asset, other) => if @ever_uploaded.has(asset) { @reuse(asset, source_of(other)) }
    :declare(version) => @declare(version)
    :declare_other_entries(version) => if @declared.has(version) {
      expect declare(version.name, [name_of(:g)]).status() == 409
    }
    :go_live(version) => @go_live(version)
    :deploy(version) => {
      for _ in 0..3 {
        for asset in @reached(version.entry_assets()) {
          if not @uploaded.has(asset) { @upload(asset) }
        }
      }

      @declare(version)
      @go_live(version)
    }
    :withdraw(version) => @withdraw(version)
    :pin(version) => @pin(version)
    :unpin(version) => {
      expect unpin(version.name).status() == @status_for(version, is_allowed: true)
      @pinned.retain(other => other != version)
    }
    :visit(version) => @report([version])
    :visit_all => @report(Version.all.reversed())
    :staff_visit(version, is_operator) =>
      @report([version], if is_operator { operator() } else { builder() })
    :set_policy(visit_hours, rollbacks, grace_hours, silence_hours) => {
      (@visit_hours, @rollbacks, @grace_hours) = (visit_hours, rollbacks, grace_hours)
      silence_seconds = silence_hours.map(hours => hours * 3600)
      @silence_seconds = silence_seconds else @silence_seconds
      @send_policy(silence_seconds)
    }
    :wait_and_clean_up(hours) | :wait_in_silence_and_clean_up(hours) => {
      move_clock(1h * hours)
      @hour += hours
      if step is :wait_and_clean_up(_) { @report([]) }
      @clean_up()
    }
    :set_clock_back(hours) => {
      move_clock(-1h * hours)
      @hour -= hours
    }
    :lose_power => {
      power_loss()
      start([])
    }
  }
}

fn Model.send_policy(self, silence_seconds: Int? = none) {
  reply = set_policy(@visit_hours * 3600, @rollbacks, @grace_hours * 3600, silence_seconds)
  expect reply.status() == 200
}

fn Model.check_rollbacks(self) {
  safe = @latest_first().filter(version => @deploys.last() != version and @is_usable(version))
  expect rollbacks() == safe.map(version => "{version}")
}

fn Model.check_files(self) {
  for asset in Asset.all {
    reply = fetch(name_of(asset))
    if @uploaded.has(asset) {
      expect reply.status() == 200 and reply.body == source_of(asset)
    } else {
      expect reply.status() == if @ever_uploaded.has(asset) { 410 } else { 404 }
    }
  }
}

fn Model.check_releases(self) {
  reply = operator().get("/releases")
  expect reply.int_at("releases.size") == @declared.size
  for i in 0..@declared.size {
    version =
      Version.from_name(reply.text_at("releases.{i}.id")) else panic("it was never declared")
    expect field_of_each(reply, "releases.{i}.kept_by", "reason").sorted()
      == @reasons_to_keep(version)
  }
}

fn compare(steps: [Step]) {
  scenarios.run(main.main, settings: token_settings, () => {
    var model = Model {}
    model.send_policy()
    for step in steps + [:wait_and_clean_up(1)] {
      model.take_step(step)
      model.check_releases()
      model.check_rollbacks()
    }

    model.check_files()
  })
}

test "the server agrees with a plain model" (steps: Steps) {
  set_time_limit(120s)
  compare(steps)
}

// Few generated runs make enough deploys to fill the places for rollback by themselves.
test "the server agrees with a plain model once every release has been live" (steps: Steps) {
  set_time_limit(120s)
  compare(Version.all.map(version => Step.deploy(version)) + steps)
}
