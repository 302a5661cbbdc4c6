// Scenes run the real main on a simulated network, disk and clock.
import server/scenarios
import ./office { signed_in }  // so that stet eval has it

// Starts the server and runs a scene.
pub fn play(scene: fn()) {
  with_settings(given => scenarios.run(main, settings: given, scene))
}

// The same, where a request may only use this much memory.
pub fn play_within(bytes: http.PositiveSize, scene: fn()) {
  with_settings(given => {
    scenarios.run(() => {
      serve(http.Config { ..routes.config(), memory: bytes })
      0
    }, settings: given, scene)
  })
}

// The first admin, and a simulated relay for the mail.
fn with_settings(run: fn([Str])) {
  run([
    "ADMIN_EMAIL=admin@example.com",
    "ADMIN_PASSWORD=a-password",
    "SMTP={scenarios.mail_relay_address("smtp")}",
    "MAIL_FROM=app@example.com",
    "SITE_URL=https://app.example",
  ])
}
