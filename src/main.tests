// These tests run the real server on a simulated network, disk and clock.
import tasks
import server/scenarios { Reply, anonymous, power_loss, start }

with scenarios

fn with_server(scene: fn()) { scenarios.run(main, scene) }

fn upload(name: Str, contents: Str) -> Reply {
  anonymous().call_with_bytes("PUT", "/assets/{name}", contents)
}

// ## Files

test "a name stands for the bytes that it was first given" {
  with_server(() => {
    first = upload("js/a.js", "abc")
    expect first.status() == 201
    expect first.text_at("sha256")
      == "ba7816bf8f01cfea414140de5dae2223b00361a396177a9cb410ff61f20015ad"

    power_loss()
    start([])
    expect upload("js/a.js", "abc").status() == 200
    expect upload("js/a.js", "abd").text_at("error") == "name_taken"
  })
}

test "a name that no browser could ask for is refused" {
  with_server(() => {
    for name in ["", "a/", "a//b", "a/../b", "a%5Cb", "a%0Ab"] {
      expect upload(name, "x").status() == 400
    }
  })
}

test "when two builds want one name, only one gets it" {
  with_server(() => {
    statuses = simulate(only: [], () => tasks.map_index(2, i => upload("a.js", "{i}").status()))
    expect statuses.sorted() == [201, 409]
  })
}
