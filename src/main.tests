// What staff see of the meters' calls.
import server/scenarios { anonymous }
import ./scenes { ann, call, with_server }

with scenarios

test "only staff can list the meters" {
  with_server(() => {
    expect ann().get("/meters").body == `{"meters":[]}`
    expect anonymous().get("/meters").status() == 401
    guesser = anonymous().with_header("authorization", "Bearer {"x".repeat(32)}")
    expect guesser.get("/meters").status() == 401
  })
}

test "a meter that has called is listed" {
  with_server(() => {
    expect call("--name ABC").exit_code == 0
    expect ann().get("/meters").text_at("meters.0.name") == "ABC"
  })
}
