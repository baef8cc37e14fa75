// Scenes run the real main on a simulated network, disk and clock. shop.tests sets one up.
import server/scenarios
import ./shop { open_shop }  // so that stet eval has it

// Starts the server and runs a scene.
pub fn play(scene: fn()) {
  play_after(() => {}, scene)
}

// The same, on the data that `earlier` has saved.
pub fn play_after(earlier: concurrent fn(), scene: fn()) {
  settings: [Str] = [
    "ADMIN_EMAIL=admin@example.com",
    "ADMIN_PASSWORD=a-password",
    "SMTP={scenarios.mail_relay_address("smtp")}",
    "MAIL_FROM=app@example.com",
    "SITE_URL=https://app.example",
  ]

  scenarios.run(() => {
    earlier()
    main()
  }, settings: settings, scene)
}
