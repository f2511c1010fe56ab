// These tests run the real server on a simulated network, disk and clock. Each begins on
// 2027-03-01, just after 09:00 UTC.
import json
import server/scenarios { TestClient, anonymous, as_user, kill, start }

with scenarios

const operator_token = "an-operator-token-for-tests"

fn with_server(scene: fn()) {
  scenarios.run(main, settings: ["OPERATOR_TOKENS=olga:{operator_token}"], scene)
}

fn bearer(name: Str, token: Str) -> TestClient {
  as_user(name).with_header("authorization", "Bearer {token}")
}

fn operator() -> TestClient { bearer("olga", operator_token) }

fn add_products() {
  for (product, kind) in [
    ("alerts", "severe_warning"),
    ("city", "essential"),
    ("radar", "standard"),
  ] {
    body = json.object().put("kind", kind).finish()
    expect operator().put("/products/{product}", body).status() == 200
  }
}

test "the catalog survives a crash, and isn't shown to strangers" {
  with_server(() => {
    add_products()
    kill()
    start([])
    expect operator().get("/products").json_at("products.1")
      == `{"product":"city","kind":"essential"}`
    expect anonymous().get("/products").status() == 401
  })
}

test "any product's kind can be changed, except a severe weather warning's" {
  with_server(() => {
    add_products()
    expect operator().put("/products/city", `{"kind":"standard"}`).status() == 200
    expect operator().put("/products/alerts", `{"kind":"standard"}`).text_at("error")
      == "always_open"
  })
}
