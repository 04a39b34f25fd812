// Scenes run the real main on a simulated network, disk and clock.
import server/scenarios
import ./account { signed_in }  // This is here so that `stet eval` has it.

// Starts the server and runs a scene. `stet eval` runs each line in this, but only finds it while
// the scene is its one parameter.
pub fn play(scene: fn()) { play_in_zone("", scene) }

// An empty setting counts as none.
pub fn play_in_zone(time_zone: Str, scene: fn()) {
  settings: [Str] = [
    "ADMIN_EMAIL=admin@example.com",
    "ADMIN_PASSWORD=a-password",
    "SMTP={scenarios.mail_relay_address("smtp")}",
    "MAIL_FROM=app@example.com",
    "SITE_URL=https://app.example",
    "TIME_ZONE={time_zone}",
  ]

  scenarios.run(main, settings: settings, scene)
}

test "the server doesn't start with a zone that it doesn't know" with scenarios {
  settings: [Str] = ["TIME_ZONE=Europe/Berlinn"]
  scenarios.run(main, autostart: false, settings: settings, () => {
    ended = scenarios.run_command("")
    expect ended.exit_code == 2
    expect ended.stderr.contains(
      "TIME_ZONE: isn't a known time zone. Give a name such as Europe/Berlin."
    )
  })
}
