// A member shows that an address is theirs by sending back a code that was mailed to it, and gets
// a token in return.
import codec
import error
import json { Json }
import smtp
import server/auth { Owner }
import server/db { Tx }
import server/email_codes
import server/http { Accepted, Anyone }
import server/jobs
import server/mail
import server/members_sql
import server/rate
import server/verbs { Verbs }
import ./access
import ./email { Email }

// Only its table of codes is used.
const codes = members_sql.Accounts {}

const session_lifetime = 24h

pub fn add_routes(edit router: http.Router<Text>) {
  router.write("POST /codes", request_code)

  // A token is never stored, so a retry can't be sent the same one.
  router.change("POST /sessions", confirm_code, key: :ignored)
}

data CodeRequest is Json { email: Email }
data Queued is Json {}

// These take the place of `email_codes.request`'s limits, which count every request for an address.
const requests_by_ip = rate.Rate { name: "code_requests", n: 600, per: 1h, burst: 600 }
const codes_by_address = rate.Rate { name: "mailed_codes", n: 5, per: 1h, burst: 5 }
const no_limit = 0x7fff_ffff

// Any address gets the same reply, after the same calls to the database, so a stranger can't tell
// who is a member. A request that's to mail nothing queues a code for an address that's nobody's.
fn request_code(
  _: Anyone<http.NoLimit>,
  request: http.Request,
  wanted: CodeRequest,
) -> Accepted<Queued> {
  rate.enforce(requests_by_ip, "{request.source()}")

  email = "{wanted.email}"
  if access.is_enrolled(email) and rate.try_charge(codes_by_address, email, 1) is some(receipt) {
    queue_code(request, email) catch e {
      rate.refund(codes_by_address, receipt)
      fail e
    }

    rate.commit(receipt)
  } else {
    queue_code(request, "{codec.hex(Random.bytes(16))}@nobody.invalid")
  }

  Accepted(Queued {})
}

fn queue_code(request: http.Request, email: Str) {
  email_codes.request(
    request,
    email,
    codes,
    max_hourly_per_ip: no_limit,
    max_hourly_per_email: no_limit,
  )
}

// Runs until the server stops.
pub fn mail_codes(relay: mail.Relay, sender: smtp.Address) {
  email_codes.send_codes(codes, (address, code) => {
    // The address may be a made-up one, or have been corrected since the code was asked for.
    if access.is_enrolled(address.as_str()) {
      jobs.require_sent(mail.try_send_smtp(relay, "", code_mail(sender, address, code)))
    }
  })
}

fn code_mail(sender: smtp.Address, to: smtp.Address, code: Str) -> smtp.Mail {
  smtp.Mail {
    sender: smtp.Mailbox { name: "", address: sender },
    to: [smtp.Mailbox { name: "", address: to }],
    subject: "Your code for freezing your gym membership",
    text: """
      Your code is {code}

      It works once, within the next hour. If you didn't ask for it, you can ignore this mail.
      """,
  }
}

// Members on the gym's own network share an address, so this is generous.
type Confirmations {}
Confirmations is http.Limit { rate = rate.Rate { name: "confirmations", n: 600, per: 1h } }

data Confirmation is Json { email: Email, code: Text }

// The member's last token stops working.
fn confirm_code(_: Anyone<Confirmations>, edit tx: Tx, sent: Confirmation) -> http.Response {
  email_codes.use_up(edit tx, "{sent.email}", sent.code, codes)
  member = error.found(access.member_by_confirmed_email(edit tx, sent.email))
  token = auth.new_token()
  tx.execute("""
    insert into {access.own_session(member)} (token_hash, expires_at)
    values ({token.hash}, {Clock.now() + session_lifetime})
    on conflict (member_id) do update
    set token_hash = excluded.token_hash, expires_at = excluded.expires_at
    """)
  http.json_with_token(201, "token", token)
}

// Ends the member's token, and the codes for `email`, including any that are waiting to be mailed.
pub fn sign_out(edit tx: Tx, member: Owner, email: Email) {
  // The codes come first, as in `confirm_code`, so that the two don't deadlock.
  email_codes.end_all(edit tx, "{email}", codes)
  tx.execute("delete from {access.own_session(member)}")
}
