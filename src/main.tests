// Scenes run the real main on a simulated network, disk and clock.
import server/scenarios
import ./account { joined }  // so that stet eval has it

// Starts the server and runs a scene.
pub fn play(scene: fn()) { scenarios.run(main, settings: settings(), scene) }

pub fn play_with_files(files: [(Str, [u8])], scene: fn()) {
  scenarios.run(main, settings: settings(), files: files, scene)
}

// Put any settings that the server needs here, as in "LIMIT=5".
fn settings() -> List<Text> {
  [
    "ADMIN_EMAIL=admin@example.com",
    "ADMIN_PASSWORD=a-password",
    "SMTP={scenarios.mail_relay_address("smtp")}",
    "MAIL_FROM=app@example.com",
    "SITE_URL=https://app.example",
  ]
}

// Every device's clock is `ahead` of the server's. Tabs keep the scene's time, so it's the server's
// clock that's moved.
pub fn play_with_wrong_clocks(ahead: Duration, scene: fn()) {
  scenarios.run(() => {
    with Clock = LateClock { by: ahead } { main() }
  }, settings: settings(), scene)
}

type LateClock { by: Duration }

LateClock is Clock {
  fn now(self) -> Moment { Clock.now() - @by }
  fn monotonic(self) -> MonotonicTime { Clock.monotonic() }
  fn monotonic_micros(self) -> Int { Clock.monotonic_micros() }
}
