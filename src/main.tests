// Scenes run the real main on a simulated network, disk and clock.
import test_tabs { css, open_tab }
import server/scenarios

// Starts the server and runs a scene.
pub fn play(scene: fn()) {
  settings: [Str] = ["ADMIN_EMAIL=ingrid@example.com", "ADMIN_PASSWORD=a-password"]
  scenarios.run(main, settings: settings, scene)
}

test "a server with no settings starts, and says how to add the engineer"
    with scenarios, test_tabs {
  scenarios.run(main, () => {
    expect open_tab("/").has_text(css(".alert"), "This server has no accounts yet.")
  })
}
