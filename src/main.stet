// A service that links certificates into chains, and warns the owners of leaves and their issuers
// before anything in a chain expires. NOTES.md has the rules that must always hold, and README.md
// says what checks each of them.

import cores
import settings
import smtp
import system
import server/auth
import server/config
import server/http
import server/mail
import server/members
import server/saved_state
import ./access
import ./accounts
import ./delivery
import ./deploy_tokens
import ./notices
import ./registry
import ./reports
import ./state { database }
import ./sweep { Schedule }
import ./upgrade
import ./warnings { Days }

// `hand_over` keeps to one mail for each notice, and no route or job can go round it.
claim never uses network except [http.serve, delivery.hand_over]
claim never uses notices.Notices.fail_attempt except [delivery.record_failure]
claim never uses delivery.record_failure except [delivery.hand_over]
claim never uses delivery.hand_over except [delivery.send]

// A notice with no job would never be mailed, and would keep its warning from getting another.
claim never uses notices.Notices.issue except [delivery.issue]

// Anywhere else, these would use up a notice whose mail never went.
claim never uses notices.Notices.begin_attempt except [delivery.hand_over]
claim never uses notices.Notices.confirm except [delivery.save]

fn add_routes(
  edit router: http.Router<Text>,
  schedule: Schedule,
  relay: mail.Relay,
  sender: smtp.Address,
) {
  from relay

  // A stranger can only try to log in, or ask whether the server is up.
  claim before http.Router.adds(_, route, _) {
    route.entry is :credential | :staff | :maybe_staff
      or route.text == "POST /login"
      or route.text == "GET /healthz"
  }

  accounts.add_routes(edit router)
  deploy_tokens.add_routes(edit router)
  delivery.add_routes(edit router)
  router.with(access.open_to_scripts, group => {
    registry.add_routes(edit group)
    reports.add_routes(edit group)
  })

  sweep.add_work(edit router, schedule)
  router.background(() => delivery.run(relay, sender, schedule.thresholds))
  router.health("/healthz", () => true)
}

fn sign_in(request: http.SignInRequest) -> auth.SignIn<Text> {
  members.identify_caller(request, database.members())
}

fn parse_thresholds(text: Str) -> List<Days>? {
  var thresholds = List<Days>()
  for part in text.split(',') { thresholds.push(try Days.of(try part.trim().to_int())) }

  thresholds
}

expect parse_thresholds("30, 7,0") == [30, 7, 0]
expect ["", "30,", "-1", "7d", "36501"].all(text => parse_thresholds(text) is none)

fn read_schedule() -> Schedule {
  thresholds = settings.parsed("WARN_DAYS", parse_thresholds, "days from 0 to 36500, such as 30,7")
  period = settings.duration("CHECK_EVERY") else 1m
  if period < 1s { fail settings.invalid("CHECK_EVERY", "must be at least 1s") }
  Schedule { thresholds: thresholds else [30, 7], period }
}

fn read_relay() -> mail.Relay {
  relay = mail.relay("SMTP")
  if settings.has("SMTP_LOGIN") { relay.with_login_from_env("SMTP_LOGIN") } else { relay }
}

fn main() {
  system.private_file_modes()
  host = settings.host("HOST") else "127.0.0.1"
  port = settings.port("PORT") else 8080
  http_config = http.Config { max_body: 65_536, staff_role: access.admin_role }
  schedule = read_schedule()
  sender = settings.parsed("MAIL_FROM", smtp.Address.parse, "an email address")
    else fail settings.invalid("MAIL_FROM", "is required")

  // Check the settings first, since opening the data may upgrade it, and that can't be undone.
  http_config.validate(host)
  _ = read_relay()
  with saved_state.Store = database.open() {
    upgrade.upgrade_marks()
    members.add_admin_from_env("ADMIN_NAME", "ADMIN_PASSWORD", database, access.admin_role)
    cores.each(config.core_count(port), _ => {
      relay = read_relay()
      http.serve(
        host,
        port,
        http_config,
        sign_in,
        http.coded_errors,
        router => add_routes(edit router, schedule, relay, sender),
        store: database.upkeep(),
      )
    })
  }
}
