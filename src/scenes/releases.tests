// Declaring releases, deploying them and rolling back.
import tasks
import server/scenarios { move_clock, power_loss, start }
import ./clients {
  builder, declare, fetch, go_live, is_served, last_report_json, live, operator, reasons_to_keep,
  releases_at, report_and_clean_up, report_visits, rollbacks, set_policy, shown, storefront, upload,
}
import ./setups { deploy, with_no_holds, with_server }

with scenarios

// ## Declaring

test "a release lists its missing files until they're uploaded" {
  with_server(() => {
    expect declare("r1", ["a.js"]).json_at("missing") == `[{"name":"a.js","needed_by":null}]`
    _ = upload("a.js", `import "./b.js"`)
    expect builder().get("/releases/r1").json_at("missing")
      == `[{"name":"b.js","needed_by":"a.js"}]`
    _ = upload("b.js", `import "./a.js"`)
    expect builder().get("/releases/r1").json_at("missing") == "[]"
    expect builder().get("/releases/r2").status() == 404
  })
}

test "a release can be declared again, but only with the same entries" {
  with_server(() => {
    expect declare("r1", ["b.js", "a.js"]).status() == 201
    expect declare("r1", ["a.js", "b.js", "a.js"]).status() == 200
    expect declare("r1", ["a.js"]).text_at("error") == "release_taken"
  })
}

test "declaring a release again restarts its grace period, unless that's refused" {
  with_server(() => {
    _ = declare("r1", ["a.js"])
    move_clock(5h)
    expect declare("r1", ["a.js"]).status() == 200
    move_clock(5h)
    expect declare("r1", ["a.js", "b.js"]).status() == 409
    expect reasons_to_keep("r1") == ["declared"]
    move_clock(1h)
    expect reasons_to_keep("r1") == []
  })
}

test "a bad declaration is refused" {
  with_server(() => {
    expect declare("r1", []).status() == 400
    expect declare("r1", ["/a.js"]).status() == 400
    expect declare("r%201", ["a.js"]).status() == 400
  })
}

test "a release's id may have up to 128 letters, digits and -._+:" {
  with_no_holds(() => {
    for id in ["a".repeat(128), "v1.2_rc-3+b:4"] {
      expect declare(id, ["a.js"]).status() == 201 and shown(id).text_at("id") == id
    }

    expect declare("a".repeat(129), ["a.js"]).status() == 400
  })
}

// ## Going live

test "a release can't go live while a file is missing, however deep it is" {
  with_server(() => {
    expect storefront().get("/live").status() == 404
    deploy("r1")
    _ = upload("index.html", `<script src="js/app.js"></script>`)
    _ = upload("js/app.js", `addStyles(publicPath + "css/cart.css")`)
    _ = upload("css/cart.css", `@font-face { src: url(../shop.woff2) }`)
    _ = declare("r2", ["index.html"])

    refusal = go_live("r2")
    expect refusal.status() == 409 and refusal.text_at("error") == "incomplete"
    expect refusal.json_at("missing") == `[{"name":"shop.woff2","needed_by":"css/cart.css"}]`
    expect go_live("r3").status() == 404
    expect live() == "r1"

    _ = upload("shop.woff2", "font")
    expect go_live("r2").status() == 200
    power_loss()
    start([])
    expect live() == "r2"
  })
}

test "deploys that race each leave their release live or ready for rollback" {
  with_server(() => {
    _ = set_policy(0, 2, 0)
    for n in 0..4 { deploy("r{n}") }
    statuses = simulate(only: [], () => tasks.map_index(3, n => go_live("r{n}").status()))
    expect statuses == [200, 200, 200]
    expect report_and_clean_up() == 2 and not is_served("r3.js")
    expect (rollbacks() + [live()]).sorted() == ["r0", "r1", "r2"]
  })
}

test "whatever fails, a deploy and a visit that were acknowledged are kept" {
  set_time_limit(120s)
  with_server(() => {
    deploy("r1")
    _ = declare("r2", ["r2.js"])
    _ = declare("canary", ["r1.js"])
    (sent, deployed, reported) = simulate(() => {
      (upload("r2.js", "let a"), go_live("r2"), report_visits(["canary"]))
    })

    power_loss()
    start([])
    if sent.end is :status(201) { expect fetch("r2.js").body == "let a" }
    if deployed.end is :status(200) { expect live() == "r2" }
    if reported.end is :status(200) {
      expect reasons_to_keep("canary").has("visited") and last_report_json() != "null"
    }

    expect is_served("{live()}.js")
  })
}

// ## Rolling back

test "a release is safe to roll back to just while all of its files are here" {
  with_server(() => {
    _ = set_policy(60, 1, 0)
    for id in ["r1", "r2", "r3"] {
      deploy(id)
      move_clock(1h)
    }

    _ = declare("r0", ["r3.js"])
    expect releases_at("/releases") == ["r0", "r3", "r2", "r1"]
    expect rollbacks() == ["r2", "r1"] and releases_at("/rollbacks?limit=1") == ["r2"]
    expect operator().get("/rollbacks").json_at("releases.1.kept_by") == "[]"

    expect report_and_clean_up() == 2
    expect rollbacks() == ["r2"]
    _ = upload("r1.js", "show('/assets/r1.png')")
    expect rollbacks() == ["r2"] and go_live("r1").status() == 409
    _ = upload("r1.png", "r1")
    expect rollbacks() == ["r2", "r1"] and go_live("r1").status() == 200
    expect rollbacks() == ["r3", "r2"]
  })
}

fn rollbacks_one_at_a_time() -> List<Text> {
  var ids = List<Text>(), cursor = ""
  loop {
    reply = operator().get("/rollbacks?limit=1&from={cursor.percent_encode()}")
    if reply.int_at("releases.size") == 1 { ids.push(reply.text_at("releases.0.id")) }
    if reply.json_at("next") == "null" { return ids }
    cursor = reply.text_at("next")
  }
}

test "rollbacks are listed in the order that they went live, whatever the clock said" {
  step = each(0s, -1h)
  with_server(() => {
    _ = upload("a.js", "a")
    for id in ["b", "c", "a", "d"] { _ = declare(id, ["a.js"]) }
    for id in ["b", "c", "a", "d"] {
      began = Clock.monotonic()
      expect go_live(id).status() == 200
      move_clock(step - (Clock.monotonic() - began))
    }

    expect step != 0s or shown("b").text_at("went_live_at") == shown("d").text_at("went_live_at")
    expect rollbacks() == ["a", "c", "b"] and rollbacks_one_at_a_time() == ["a", "c", "b"]
    power_loss()
    start([])
    expect rollbacks() == ["a", "c", "b"]
    expect go_live("c").status() == 200 and rollbacks() == ["d", "a", "b"]
  })
}
