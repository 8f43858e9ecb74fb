// Scenes run the real main on a simulated network, disk and clock. Most begin with office.tests.
import server/scenarios
import ./office { Office }  // so that stet eval has it

// Starts the server and runs a scene.
pub fn play(scene: fn()) { play_on(main, scene) }

// The same, but `prepare` can change the saved data before each start.
pub fn play_after(prepare: concurrent fn(), scene: fn()) {
  play_on(() => {
    prepare()
    main()
  }, scene)
}

// Put any settings that the server needs here, as in "LIMIT=5".
fn play_on(server: concurrent fn() -> u8, scene: fn()) {
  settings: [Str] = [
    "ADMIN_EMAIL=admin@example.com",
    "ADMIN_PASSWORD=a-password",
    "SMTP={scenarios.mail_relay_address("smtp")}",
    "MAIL_FROM=app@example.com",
    "SITE_URL=https://app.example",
  ]

  scenarios.run(server, settings: settings, scene)
}
