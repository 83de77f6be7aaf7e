// These tests run the real server on a simulated network, disk and clock.
import server/scenarios { TestClient, anonymous, as_user }

const operator_token = "an-operators-token-for-tests"

fn with_server(scene: fn()) {
  scenarios.run(main, settings: ["OPERATOR_TOKENS=operator:{operator_token}"], scene)
}

fn operator() -> TestClient {
  as_user("operator").with_header("authorization", "Bearer {operator_token}")
}

test "only an operator creates a series" with scenarios {
  with_server(() => {
    expect operator().post("/series", `{"name":"Spring"}`).text_at("name") == "Spring"
    expect operator().post("/series", `{"name":""}`).status() == 400
    expect anonymous().post("/series", `{"name":"Spring"}`).status() == 401
  })
}
