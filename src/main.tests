// These tests run the real server on a simulated network, disk and clock. Each begins on
// 2027-03-01, just after 09:00 UTC.
import json
import server/scenarios { TestClient, anonymous, as_user, kill, start }

with scenarios

const operator_token = "an-operator-token-for-tests"

fn with_server(scene: fn()) {
  scenarios.run(main, settings: ["OPERATOR_TOKENS=olga:{operator_token}"], scene)
}

fn bearer(name: Str, token: Str) -> TestClient {
  as_user(name).with_header("authorization", "Bearer {token}")
}

fn operator() -> TestClient { bearer("olga", operator_token) }

fn add_products() {
  for (product, kind) in [
    ("alerts", "severe_warning"),
    ("city", "essential"),
    ("radar", "standard"),
  ] {
    body = json.object().put("kind", kind).finish()
    expect operator().put("/products/{product}", body).status() == 200
  }
}

// Returns the new key's holder.
fn register(key: Str) -> TestClient {
  reply =
    operator().post("/keys", json.object().put("key", key).put("holder", "{key} Ltd").finish())
  bearer(key, reply.text_at("secret"))
}

test "the catalog survives a crash, and isn't shown to strangers" {
  with_server(() => {
    add_products()
    kill()
    start([])
    expect operator().get("/products").json_at("products.1")
      == `{"product":"city","kind":"essential"}`
    expect anonymous().get("/products").status() == 401
  })
}

test "any product's kind can be changed, except a severe weather warning's" {
  with_server(() => {
    add_products()
    expect operator().put("/products/city", `{"kind":"standard"}`).status() == 200
    expect operator().put("/products/alerts", `{"kind":"standard"}`).text_at("error")
      == "always_open"
  })
}

test "a holder sees their own key and no other, and can't act as an operator" {
  with_server(() => {
    (ann, olga) = (register("ann"), register("olga"))  // The operator is called olga too.
    expect ann.get("/keys/ann").text_at("holder") == "ann Ltd"
    expect olga.get("/keys/ann").status() == 404
    expect olga.get("/keys").status() == 403
    expect olga.post("/keys/ann/secret", "").status() == 403
    expect operator().get("/keys").int_at("keys.size") == 2
    expect operator().post("/keys", `{"key":"ann","holder":"Another"}`).status() == 409
    expect operator().post("/keys", `{"key":"Ann","holder":"Another"}`).status() == 400
  })
}

test "a replaced secret stops working" {
  with_server(() => {
    ann = register("ann")
    renewed = bearer("ann", operator().post("/keys/ann/secret", "").text_at("secret"))
    expect ann.get("/keys/ann").status() == 401
    expect renewed.get("/keys/ann").status() == 200
  })
}
