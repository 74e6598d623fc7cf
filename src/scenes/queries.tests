// A request that says something that its route wouldn't read.
import server/scenarios { TestClient, anonymous }
import ./helpers { deploy_script, log_in, register, registration, with_server }

with scenarios

fn set_up() -> TestClient {
  pki = deploy_script(log_in(), "pki")
  _ = register(pki, "root", "root", 3_000)
  _ = register(pki, "int", "root", 300)
  _ = register(pki, "int", "root", 400, key_id: "aa")
  _ = register(pki, "e", "int", 80, "ann@example.com", "leaf", issuer_key_id: "aa")
  pki
}

fn body_for(method: Str) -> Text {
  if method == "POST" { registration("int", "root", 500, "pat@example.com") } else { "" }
}

test "a misspelled name, or a removal with a body, gets 400 and changes nothing" {
  with_server(() => {
    pki = set_up()
    before = pki.get("/certificates").body
    requests: List<(Text, Text, Text)> = [
      ("DELETE", "/certificates?subject=int&keyid=aa", "keyid"),
      ("GET", "/chain?subject=int&keyid=aa", "keyid"),
      ("GET", "/below?subject=int&keyid=aa", "keyid"),
      ("GET", "/certificates?onyl=broken", "onyl"),
      ("GET", "/notices?stat=sent", "stat"),
      ("GET", "/leaves.csv?owner=x", "owner"),
      ("POST", "/certificates?key_id=aa", "key_id"),
    ]

    for (method, path, field) in requests {
      reply = pki.call(method, path, body_for(method))
      expect reply.status() == 400 and reply.text_at("field") == field
      expect anonymous().call(method, path, body_for(method)).status() == 401
    }

    for (client, status) in [(pki, 400), (anonymous(), 401)] {
      reply = client.call("DELETE", "/certificates?subject=int", `{"key_id": "aa"}`)
      expect reply.status() == status
    }

    expect pki.get("/certificates").body == before
    expect pki.delete("/certificates?subject=int&{each("key_id=aa", "key%5Fid=aa&")}").status()
      == 204
    expect pki.get("/chain?subject=int&key_id=aa").status() == 404
    expect pki.get("/chain?subject=int").status() == 200
  })
}
