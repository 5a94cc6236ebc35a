// These tests run the real main on a simulated network, disk and clock.
import server/scenarios { anonymous, as_user, TestClient }

with scenarios

const staff_token = "0123456789abcdef0123456789abcdef"

fn with_server(scene: fn()) {
  scenarios.run(
    main,
    settings: ["--staff", "127.0.0.1:8090", "STAFF_TOKENS=ann:{staff_token}"],
    scene,
  )
}

fn ann() -> TestClient {
  as_user("ann").with_header("authorization", "Bearer {staff_token}")
}

test "only staff can list the meters" {
  with_server(() => {
    expect ann().get("/meters").body == `{"meters":[]}`
    expect anonymous().get("/meters").status() == 401
    guesser = anonymous().with_header("authorization", "Bearer {"x".repeat(32)}")
    expect guesser.get("/meters").status() == 401
  })
}
