// These tests run the real server on a simulated network, disk and clock.
import server/scenarios { anonymous }

fn with_server(scene: fn()) { scenarios.run(main, scene) }

test "a race that wasn't uploaded isn't found" with scenarios {
  with_server(() => {
    expect anonymous().get("/healthz").status() == 200
    for number in ["1", "0", "65536", "final"] {
      expect anonymous().get("/races/{number}").status() == 404
    }
  })
}
