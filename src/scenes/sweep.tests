import server/scenarios { TestClient, day, move_clock, set_peer, wait }
import ./helpers { log_in, register, restart, with_server }

with scenarios

fn notices_after_sweep(admin: TestClient) -> List<Text> {
  wait(2m)
  listing = admin.get("/notices")
  List.filled_by(listing.int_at("notices.size"), i => {
    ["subject", "owner"].map(field => listing.text_at("notices.{i}.{field}")).join(" ")
      + " {listing.int_at("notices.{i}.days")}"
  })
}

test "each owner is issued one notice for each threshold, even across a restart" {
  with_server(() => {
    admin = log_in()
    _ = register(admin, "root", "root", 900)
    _ = register(admin, "issuing", "root", 31)
    _ = register(admin, "api", "issuing", 90, "ann@example.com")
    _ = register(admin, "jobs", "issuing", 90, "ANN@example.com")
    _ = register(admin, "www", "issuing", 90, "bo@example.com")
    expect notices_after_sweep(admin).is_empty()

    move_clock(day)
    first = ["pki", "bo", "ann"].map(name => "issuing {name}@example.com 30")
    expect notices_after_sweep(admin) == first

    restart()
    expect notices_after_sweep(admin) == first

    move_clock(day * 23)
    expect notices_after_sweep(admin).filter(line => not first.has(line))
      == ["pki", "bo", "ann"].map(name => "issuing {name}@example.com 7")
  })
}

test "the thresholds are a setting" {
  with_server(() => {
    restart(["WARN_DAYS=14,90"])
    admin = log_in()
    _ = register(admin, "api", "api", 60)
    expect notices_after_sweep(admin) == ["api pki@example.com 90"]
  })
}

test "sweeps go on after a clock that ran a year fast is put right" {
  with_server(() => {
    move_clock(day * 365)
    wait(2m)
    move_clock(day * -365)

    admin = log_in()
    _ = register(admin, "api", "api", 20)
    expect notices_after_sweep(admin) == ["api pki@example.com 30"]
  })
}

test "one turn of the sweep serves more owners than one change can" {
  set_time_limit(5m)
  with_server(() => {
    restart(["CHECK_EVERY=1h"])
    set_peer("smtp", :down)
    admin = log_in()
    _ = register(admin, "root", "root", 20)
    for i in 0..1_001 {
      _ = register(admin, "{i}", "root", 90, "owner{i}@example.com")
    }

    expect admin.get("/notices").int_at("notices.size") == 0

    move_clock(1h)
    wait(10s)
    next = admin.get("/notices?limit=1000").text_at("next")
    expect admin.get("/notices?from={next}").int_at("notices.size") == 2  // with the root's owner
  })
}
