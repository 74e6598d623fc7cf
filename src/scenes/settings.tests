// The server is started again on the same data, with other settings.
import server/scenarios { anonymous, checkpoint, mail_relay_address, wait }
import ./helpers { log_in, mails, recover, register_leaf, restart, set_up, with_server }

with scenarios

fn login_status(name: Str, password: Str) -> Int {
  anonymous().post("/login", "name={name}&password={password.percent_encode()}", :form).status()
}

test "a mail that was only logged isn't sent once there's a relay" {
  with_server(() => {
    restart(["SMTP=log"])
    (teams, since) = (set_up(), checkpoint())
    _ = register_leaf(teams.pay, "a", "root", 5)
    wait(2m)
    expect since.log_lines().count(line => line.contains("mail: not sent, to")) == 1
    expect teams.pay.get("/notices").text_at("notices.0.status") == "sent"

    restart(["SMTP={mail_relay_address("smtp")}"])
    recover(teams.admin)
    expect mails(since).is_empty()

    _ = register_leaf(teams.pay, "b", "root", 5)
    expect mails(since) == ["ann: 7-day about b, naming b"]
  })
}

test "a new threshold can mail old news again, and going back to an old one doesn't" {
  with_server(() => {
    (pay, since) = (set_up().pay, checkpoint())
    _ = register_leaf(pay, "a", "root", 5)
    expect mails(since) == ["ann: 7-day about a, naming a"]

    for thresholds in ["30,14", "30,7"] {
      restart(["WARN_DAYS={thresholds}"])
      expect mails(since)[1..] == ["ann: 14-day about a, naming a"]
    }
  })
}

test "another admin name or password in the settings shuts nobody out" {
  (first, second) = ("a long password", "another long password")
  with_server(() => {
    admin = log_in()
    restart(["ADMIN_PASSWORD={second}"])
    expect login_status("admin", first) == 200 and login_status("admin", second) == 401

    restart(["ADMIN_PASSWORD={second}", "ADMIN_NAME=second"])
    expect login_status("second", second) == 200 and login_status("admin", first) == 200
    expect admin.get("/teams/pay/keys").status() == 200
  })
}
