// The catalog, and registering keys and signing their holders in.
import server/scenarios { anonymous }
import ./helpers {
  add_products, bearer, live_through, march, operator, register, restart, set_up, with_server,
}

with scenarios

test "the catalog survives a crash, and isn't shown to strangers" {
  with_server(() => {
    add_products()
    restart()
    expect operator().get("/products").json_at("products.1")
      == `{"product":"city","kind":"essential"}`
    expect anonymous().get("/products").status() == 401
  })
}

test "any product's kind can be changed, except a severe weather warning's" {
  with_server(() => {
    add_products()
    expect operator().put("/products/city", `{"kind":"standard"}`).status() == 200
    expect operator().put("/products/alerts", `{"kind":"standard"}`).text_at("error")
      == "always_open"
  })
}

test "a holder sees their own key and no other, and can't act as an operator" {
  with_server(() => {
    (ann, olga) = (register("ann"), register("olga"))  // The operator is called olga too.
    expect ann.get("/keys/ann").text_at("holder") == "ann Ltd"
    expect olga.get("/keys/ann").status() == 404
    expect olga.get("/keys").status() == 403
    expect olga.post("/keys/ann/secret", "").status() == 403
    expect operator().get("/keys").int_at("keys.size") == 2
    expect operator().post("/keys", `{"key":"ann","holder":"Another"}`).status() == 409
    expect operator().post("/keys", `{"key":"Ann","holder":"Another"}`).status() == 400
  })
}

test "a key keeps its standing when its secret is replaced, or its name is registered again" {
  with_server(() => {
    _ = set_up()
    _ = live_through(march(1), requests: 60)
    before = operator().get("/keys/ann").body
    expect operator().post("/keys/ann/secret", "").status() == 200
    expect operator().post("/keys", `{"key":"ann","holder":"Another"}`).status() == 409
    expect operator().get("/keys/ann").body == before
  })
}

test "a replaced secret stops working" {
  with_server(() => {
    ann = register("ann")
    renewed = bearer("ann", operator().post("/keys/ann/secret", "").text_at("secret"))
    expect ann.get("/keys/ann").status() == 401
    expect renewed.get("/keys/ann").status() == 200
  })
}

test "a page of keys, notices or outages has a limit of 1 to 200" {
  with_server(() => {
    _ = register("ann")
    for path in ["/keys", "/keys/ann/notices", "/outages"] {
      for (limit, status) in [(0, 400), (1, 200), (200, 200), (201, 400)] {
        expect operator().get("{path}?limit={limit}").status() == status
      }
    }
  })
}

test "a page has 50 keys unless it's asked for another number" {
  with_server(() => {
    _ = register("ann")
    for number in 0..50 { _ = register("k{number.zero_pad(2)}") }
    first = operator().get("/keys")
    expect first.int_at("keys.size") == 50

    rest = operator().get("/keys?from={first.text_at("next")}")
    expect rest.int_at("keys.size") == 1
    expect rest.text_at("keys.0.key") == "k49"
    expect rest.json_at("next") == "null"
  })
}
