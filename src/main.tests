// Scenes run the real main on a simulated network, disk and clock.
import test_tabs
import server/scenarios
import ./people { coordinator, seller, sorter }  // so that stet eval has them

// Starts the server, with a coordinator whose username is "admin", and runs a scene.
pub fn play(scene: fn()) {
  scenarios.run(main, settings: ["ADMIN_EMAIL=admin", "ADMIN_PASSWORD=a-password"], scene)
}

test "a server with no settings starts, and says how to get in" with scenarios, test_tabs {
  scenarios.run(main, () => {
    expect test_tabs.open_tab("/").has_text(test_tabs.css(".alert"), "ADMIN_EMAIL")
  })
}
