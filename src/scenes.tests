// Helpers for the tests that run the real main on a simulated network, disk and clock.
import server/scenarios { as_user, TestClient }
import ./main
import ./meter/main as meter

const staff_token = "0123456789abcdef0123456789abcdef"

pub const meter_port = 4059

pub fn with_server(scene: fn()) {
  scenarios.run(
    main.main,
    settings: [
      "--meters=127.0.0.1:{meter_port}",
      "--staff=127.0.0.1:8090",
      "STAFF_TOKENS=ann:{staff_token}",
    ],
    other_programs: _ => meter.main(),
    scene,
  )
}

// A member of the billing staff.
pub fn ann() -> TestClient {
  as_user("ann").with_header("authorization", "Bearer {staff_token}")
}

// Has the simulated meter make one call.
pub fn call(arguments: Str) -> scenarios.CommandResult {
  scenarios.run_command("--to 127.0.0.1:{meter_port} {arguments}", program: "meter")
}
