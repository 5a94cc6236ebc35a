// Runs the real server and the simulated meter, on a simulated network, disk and clock.
import server/scenarios { as_user, TestClient }
import ../main
import ../meter/main as meter

const ann_token = "0123456789abcdef0123456789abcdef"
const bob_token = "fedcba9876543210fedcba9876543210"

pub const meter_port = 4059
pub const addresses: List<Text> = ["--meters=127.0.0.1:{meter_port}", "--staff=127.0.0.1:8090"]

pub fn with_server(scene: fn()) {
  scenarios.run(
    main.main,
    settings: addresses + ["STAFF_TOKENS=ann:{ann_token},bob:{bob_token}"],
    other_programs: _ => meter.main(),
    scene,
  )
}

// Two members of the billing staff.
pub fn ann() -> TestClient {
  as_user("ann").with_header("authorization", "Bearer {ann_token}")
}

pub fn bob() -> TestClient {
  as_user("bob").with_header("authorization", "Bearer {bob_token}")
}

// Has the simulated meter make one call.
pub fn call(arguments: Str) -> scenarios.CommandResult {
  scenarios.run_command("--to 127.0.0.1:{meter_port} {arguments}", program: "meter")
}

// Makes a call that has to succeed, and returns what the meter says that it holds.
pub fn good_call(arguments: Str) -> Text {
  result = call(arguments)
  expect result.exit_code == 0
  result.stdout
}
