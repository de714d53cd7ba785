// A gym's service for freezing memberships. Any number of copies can share the database.
// NOTES.md lists the rules that must always hold.

import cores
import keys
import logging
import settings
import smtp
import system
import tzdata
import zone { Zone }
import server/config
import server/db { Db, Tx }
import server/http
import server/mail
import ./access { Role }
import ./corrections
import ./database
import ./day { Day }
import ./freezes
import ./members
import ./membership { Membership }
import ./memberships
import ./renewals
import ./report
import ./sessions

// Only these write to the database, so a new route has to change a membership through its rules.
claim never uses Db.write except [
  memberships.update,
  members.enroll,
  corrections.correct,
  sessions.confirm_code,
]

// Every change goes by the date at the gym, as it was read in the change's own transaction.
claim before memberships.update(_, _, day, _) inside db.change { last Day.today returned day }
claim before memberships.keep_rules(_, day, _) inside db.change { last Day.today returned day }
claim before Membership.request(_, _, day) inside db.change { last Day.today returned day }
claim before Membership.cancel(_, _, day) inside db.change { last Day.today returned day }
claim before Membership.renew(_, _, _, day) inside db.change { last Day.today returned day }
claim before Membership.take_back(_, _, day) inside db.change { last Day.today returned day }

// The routes are only given a time zone that was set, unless the log has had a warning.
claim before settings.give<Zone>(given) {
  logging.warn called or any settings.parsed<Zone>(name, _, _) returned some(chosen) {
    name == "TIME_ZONE" and identical(given, chosen)
  }
}

fn add_routes(edit router: http.Router<Text>) {
  members.add_routes(edit router)
  corrections.add_routes(edit router)
  sessions.add_routes(edit router)
  freezes.add_routes(edit router)
  renewals.add_routes(edit router)
  report.add_routes(edit router)
  router.health("/healthz", () => true)
}

fn mail_relay() -> mail.Relay {
  relay = mail.relay("SMTP")
  if settings.has("SMTP_LOGIN") { relay.with_login_from_env("SMTP_LOGIN") } else { relay }
}

fn utc_with_warning() -> Zone {
  logging.warn("TIME_ZONE isn't set, so the server is going by UTC's date")
  Zone.new_utc()
}

// HOSTS lists the names that the server answers to, and DATABASE_URL names the database.
pub fn main() {
  system.private_file_modes()  // so that this machine's other users can't read what it saves
  host = settings.host("HOST") else "127.0.0.1"
  port = settings.port("PORT") else 8080
  staff_token = Keys.get("STAFF_TOKEN") else fail config.invalid("STAFF_TOKEN", "it isn't set")
  if not keys.has_min_size(staff_token, 16) {
    fail config.invalid("STAFF_TOKEN", "it's under 16 bytes, so it could be guessed")
  }

  sender = settings.parsed("MAIL_FROM", smtp.Address.parse, "an email address")
    else fail config.invalid("MAIL_FROM", "it isn't set")
  relay = mail_relay()
  gym_zone = settings.parsed("TIME_ZONE", tzdata.load, "a time zone, such as Europe/Berlin")
    else utc_with_warning()

  http_config = http.Config { max_body: 65_536, staff_role: Int(Role.staff) }

  // Check the settings first, since a migration can't be undone.
  http_config.validate(host)

  // Transactions behave as if they ran one at a time, across all copies of the server. So what a
  // handler has checked is still true when it commits.
  var opened = db.open_from_settings(db.all_serializable())
  opened.migrate<database.Migrations>()

  // Up to four cores serve requests. They share what's created above, and the database's
  // connections. Each has its own copy of anything that's created inside this call.
  cores.each(config.core_count(port), _ => {
    with Db = opened, settings.Given = settings.give(gym_zone) {
      http.serve(
        host,
        port,
        http_config,
        request => access.sign_in(request, staff_token),
        http.json_errors,
        router => {
          add_routes(edit router)
          router.background(() => sessions.mail_codes(relay, sender))
        },
      )
    }
  })
}
