// The servers and stores that the scenes start from.
import server/scenarios
import /src/main
import ./clients { declare, go_live, pin, set_policy, token_settings, upload }

pub fn with_server(scene: fn()) {
  scenarios.run(main.main, settings: token_settings + ["ASSET_HOSTS=CDN.example"], scene)
}

// Only the live release keeps anything, and a cleanup needs no report.
pub fn with_no_holds(scene: fn()) {
  with_server(() => {
    expect set_policy(0, 0, 0, silence_seconds: 0).status() == 200
    scene()
  })
}

// Makes a release live that has one script, which needs one picture.
pub fn deploy(id: Str) {
  _ = upload("{id}.js", "show('/assets/{id}.png')")
  _ = upload("{id}.png", id)
  _ = declare(id, ["{id}.js"])
  expect go_live(id).status() == 200
}

// Afterward r3 is live and r2 has the one place for rollback. Nothing keeps r1, which was live
// before them, or r4, which never was.
pub fn set_up_four_releases() {
  _ = set_policy(0, 1, 0, silence_seconds: 0)
  for i, name in ["a.js", "b.js", "c.js", "d.js"] {
    _ = upload(name, "x".repeat(1 << i))
    _ = declare("r{i + 1}", [name])
  }

  for id in ["r1", "r2", "r3"] { expect go_live(id).status() == 200 }
}

// Afterward r5 is live and pinned, but has come to reach a file that was never uploaded.
pub fn break_live_release() {
  _ = upload("e.js", `f("x.1.js")`)
  _ = declare("r5", ["e.js"])
  expect go_live("r5").status() == 200 and pin("r5").status() == 200
  _ = upload("x.1.js", `import "./y.1.js"`)
}
