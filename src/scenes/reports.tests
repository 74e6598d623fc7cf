import csv
import server/scenarios { Reply, anonymous, wait }
import ./helpers { ids_in, log_in, on_day, register, register_leaf, set_up, with_server }

with scenarios

fn notices_in(page: Reply) -> List<Text> {
  List.filled_by(page.int_at("notices.size"), i => {
    "{page.int_at("notices.{i}.days")}-day about {page.text_at("notices.{i}.subject")}"
  })
}

test "a leaf is broken until its whole chain is registered, and follows each renewal" {
  with_server(() => {
    admin = log_in()
    _ = register(admin, "CN=api, O=A/B", "issuing", 90, "ann@example.com")
    _ = register(admin, "issuing", "root", 60)
    path = "/chain?subject={"CN=api, O=A/B".percent_encode()}"

    broken = admin.get(path)
    expect broken.text_at("certificate.broken") == "missing_issuer"
    expect broken.text_at("certificate.missing_issuer") == "root"
    expect broken.json_at("certificate.effective_expiry") == "null"
    expect broken.json_at("certificate.limited_by") == "null"

    _ = register(admin, "root", "root", 900)
    whole = admin.get(path)
    expect whole.json_at("certificate.broken") == "null"
    expect whole.text_at("certificate.effective_expiry") == "{on_day(60)}"
    expect whole.text_at("certificate.limited_by") == "issuing"
    expect whole.int_at("chain.size") == 3 and whole.text_at("chain.2.subject") == "root"

    _ = register(admin, "issuing", "root", 400)
    expect admin.get(path).text_at("certificate.effective_expiry") == "{on_day(90)}"

    _ = register(admin, "root", "issuing", 900)
    looped = admin.get(path)
    expect looped.text_at("certificate.broken") == "issuer_loop"
    expect looped.json_at("certificate.effective_expiry") == "null"

    expect admin.get("/chain?subject=other").status() == 404
    expect anonymous().get(path).status() == 401
  })
}

test "the list is filtered and paged, and reports a loop that has no leaf" {
  with_server(() => {
    admin = log_in()
    rows = [("root", "root"), ("api", "root"), ("lost", "gone"), ("x", "y"), ("y", "x")]
    for (subject, issuer) in rows { _ = register(admin, subject, issuer, 90) }

    expect ids_in(admin.get("/certificates")) == ["api", "lost", "root", "x", "y"]
    expect ids_in(admin.get("/certificates?only=leaves")) == ["api", "lost"]

    first = admin.get("/certificates?only=broken&limit=2")
    expect ids_in(first) == ["lost", "x"]
    second = admin.get("/certificates?only=broken&limit=2&from={first.text_at("next")}")
    expect ids_in(second) == ["y"] and second.json_at("next") == "null"
  })
}

test "the export has every leaf, and no effective expiry for a broken one" {
  with_server(() => {
    admin = log_in()
    _ = register(admin, "root", "root", 60)
    _ = register(admin, "CN=api, O=Pay", "root", 90, "ann@example.com")
    _ = register(admin, "=1+1", "gone", 30, "bo@example.com")

    sheet = admin.get("/leaves.csv")
    expect sheet.header("content-type") == "text/csv; charset=utf-8"
    expect csv.rows(sheet.body, ',').map(row => row.join("|")) == [
      "subject|issuer|owner|expires_at|effective_expiry|limited_by|broken|missing_issuer",
      "'=1+1|gone|bo@example.com|{on_day(30)}|||missing_issuer|gone",
      "CN=api, O=Pay|root|ann@example.com|{on_day(90)}|{on_day(60)}|root||",
    ]

    expect anonymous().get("/leaves.csv").status() == 401
  })
}

test "only the export puts a quote before a formula that follows a comma or a semicolon" {
  with_server(() => {
    pay = set_up().pay
    for subject in ["CN=api,-prod", "CN=api-prod", "x;=1"] {
      _ = register_leaf(pay, subject, "root", 80)
      shown = pay.get("/chain?subject={subject.percent_encode()}")
      expect shown.text_at("certificate.subject") == subject
    }

    sheet = csv.rows(pay.get("/leaves.csv").body, ',')
    expect sheet[1..].map(row => copy row[0]) == ["CN=api,'-prod", "CN=api-prod", "x;'=1"]
  })
}

test "notices come in pages, with the latest expiry first" {
  with_server(() => {
    pay = set_up().pay
    for (subject, expiry_day) in [("a", 20), ("b", 5), ("c", 25)] {
      _ = register_leaf(pay, subject, "root", expiry_day)
      wait(2m)
    }

    first = pay.get("/notices?limit=2")
    expect notices_in(first) == ["30-day about c", "30-day about a"]
    second = pay.get("/notices?limit=2&from={first.text_at("next")}")
    expect notices_in(second) == ["7-day about b"] and second.json_at("next") == "null"

    too_many = pay.get("/notices?limit=1001")
    expect too_many.status() == 400 and too_many.text_at("field") == "limit"
  })
}
