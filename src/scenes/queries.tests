// A request that says something that its route wouldn't read.
import server/scenarios { TestClient, anonymous }
import ./helpers { register_int, register_leaf, registration, set_up, with_server }

with scenarios

// Returns pki's script, which has registered `int` both with a key and without.
fn set_up_two_ints() -> TestClient {
  pki = set_up().pki
  _ = register_int(pki, 300)
  _ = register_int(pki, 400, key_id: "aa")
  _ = register_leaf(pki, "e", "int/aa", 80)
  pki
}

fn body_for(method: Str) -> Text {
  if method == "POST" { registration("int", "root", 500, "pat@example.com") } else { "" }
}

test "a misspelled name, or a removal with a body, gets 400 and changes nothing" {
  with_server(() => {
    pki = set_up_two_ints()
    before = pki.get("/certificates").body
    requests: List<(Text, Text, Text)> = [
      ("DELETE", "/certificates?subject=int&keyid=aa", "keyid"),
      ("GET", "/chain?subject=int&keyid=aa", "keyid"),
      ("GET", "/below?subject=int&keyid=aa", "keyid"),
      ("GET", "/certificates?onyl=broken", "onyl"),
      ("GET", "/notices?stat=sent", "stat"),
      ("GET", "/leaves.csv?owner=x", "owner"),
      ("POST", "/certificates?key_id=aa", "key_id"),
    ]

    for (method, path, field) in requests {
      reply = pki.call(method, path, body_for(method))
      expect reply.status() == 400 and reply.text_at("field") == field
      expect anonymous().call(method, path, body_for(method)).status() == 401
    }

    for (client, status) in [(pki, 400), (anonymous(), 401)] {
      reply = client.call("DELETE", "/certificates?subject=int", `{"key_id": "aa"}`)
      expect reply.status() == status
    }

    expect pki.get("/certificates").body == before
    expect pki.delete("/certificates?subject=int&{each("key_id=aa", "key%5Fid=aa&")}").status()
      == 204
    expect pki.get("/chain?subject=int&key_id=aa").status() == 404
    expect pki.get("/chain?subject=int").status() == 200
  })
}

// Each route, with a query that has every name that it takes.
table Route | method: Str | path: Str       | query: Str {
  register  | "POST"      | "/certificates" | ""
  remove    | "DELETE"    | "/certificates" | "subject=int&key_id=aa"
  list      | "GET"       | "/certificates" | "only=leaves&from=&limit=1"
  chain     | "GET"       | "/chain"        | "subject=int&key_id=aa"
  below     | "GET"       | "/below"        | "subject=int&key_id=aa&from=&limit=1"
  export    | "GET"       | "/leaves.csv"   | ""
  notices   | "GET"       | "/notices"      | "status=sent&from=&limit=1"
}

const near_misses = "subject key_id only from limit status Subject key-id key_id[] key_id.x é"

test "a route takes its own names, and refuses any other before all else" (drawn: Text) {
  set_time_limit(2m)
  with_server(() => {
    pki = set_up_two_ints()
    for route in Route.all.reversed() {
      before = pki.get("/certificates").body
      for name in near_misses.words().list() + ["", drawn[..]] {
        if route.query.split('&').any(pair => pair != "" and pair.cut('=').0 == name) { continue }
        pair = "{name.percent_encode()}="
        for query in [pair, "{pair}1&{route.query}", "{route.query}&{pair}1"] {
          reply = pki.call(route.method, "{route.path}?{query}", body_for(route.method))
          expect reply.status() == 400
          expect if name == "" {
            not reply.contains("field")
          } else {
            reply.text_at("field") == name
          }
        }
      }

      expect pki.get("/certificates").body == before
      accepted = pki.call(route.method, "{route.path}?{route.query}", body_for(route.method))
      expect accepted.status() == if route is :remove { 204 } else { 200 }
    }
  })
}
