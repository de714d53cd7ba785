# Gym membership freezes

An HTTP service on Postgres, with which a gym's members pause their memberships. A freeze extends
the member's term and moves their later billing dates, up to 90 frozen days in any 365. SPEC.md has
the brief, and NOTES.md has the decisions that it left open.

## Running it
Build it with `stet build`, which writes tmp/main, or for production with `stet release`.

| Setting | |
|-|-|
| `DATABASE_URL` | A database on Postgres 14 or later. The server creates its tables |
| `STAFF_TOKEN` | The staff's bearer token, of at least 16 bytes |
| `SMTP`, `MAIL_FROM` | The mail relay as HOST:PORT, and the sender's address. `SMTP=log` prints mail instead |
| `SMTP_LOGIN` | user:password@HOST, if the relay needs a login |
| `TIME_ZONE` | The gym's, such as Europe/Berlin. The default is UTC |
| `HOST`, `PORT`, `HOSTS` | Where it listens (127.0.0.1:8080), and the names that it answers to |

To try it on a development database:

    export STAFF_TOKEN=[REDACTED] SMTP=log MAIL_FROM=desk@gym.example
    sh kit/bin/with-database tmp/main

Then, in another terminal, with CODE from the server's log and TOKEN from the third reply:

    staff="Authorization: Bearer [REDACTED]"
    curl 127.0.0.1:8080/members -H "$staff" --json '{"name": "Ann", "email": "ann@example.com", "starts_on": "2030-01-15", "ends_on": "2031-01-14"}'
    curl 127.0.0.1:8080/codes --json '{"email": "ann@example.com"}'
    curl 127.0.0.1:8080/sessions --json '{"email": "ann@example.com", "code": "CODE"}'
    curl 127.0.0.1:8080/me/freezes -H "Authorization: Bearer TOKEN" --json '{"starts_on": "2030-04-01", "ends_on": "2030-04-10"}'
    curl '127.0.0.1:8080/freezes.csv?month=2030-04' -H "$staff"

## Routes
| Who | Route | What it does |
|-|-|-|
| Anyone | `POST /codes` | Mails a code to `email`, if it's a member's |
| Anyone | `POST /sessions` | Trades an `email` and its `code` for a member's `token` |
| Member | `GET /me` | Shows their term, billing dates and freezes |
| Member | `POST /me/freezes` | Freezes from `starts_on` to `ends_on`, including both |
| Member | `DELETE /me/freezes/:id` | Cancels their freeze before it starts |
| Staff | `POST /members` | Enrolls a `name` and `email`, for a term from `starts_on` to `ends_on` |
| Staff | `GET /members`, `GET /members/:id` | Lists the members, or shows one as `/me` does |
| Staff | `GET /freezes` | Lists the freezes that haven't started, soonest first |
| Staff | `DELETE /freezes/:id` | Cancels any freeze before it starts |
| Staff | `GET /freezes.csv?month=2030-04` | Downloads a month's freezes for the accountant |
| Anyone | `GET /healthz` | Says whether the server is ready |

A list has up to 100 `items`. For more, pass its `next` as `?after=`. To retry an enrollment, a
freeze or a cancellation safely, send an `Idempotency-Key` header.

A refused freeze gets 409, with the `code` `too_soon`, `outside_term`, `overlaps` or `over_limit`.
`longest_that_fits` is null if no freeze can start on that day.

    {"error": "that would make more than 90 frozen days in 365", "code": "over_limit",
     "longest_that_fits": {"starts_on": "2030-09-01", "ends_on": "2030-11-19", "days": 80}}

A refused cancellation gets 409, with the `code` `started` or `later_freeze`.

## What's proved, and what's tested
**Proved,** of a new membership and after every request or cancellation (src/guarantees.stet,
src/membership.stet and `keep_rules` in src/memberships.stet):
- No 365 days in a row have more than 90 frozen days.
- The term ends on its original end date plus the frozen days.
- Billing dates strictly increase, and none is in a freeze. Each is its original date plus the frozen
  days before it.
- A freeze is accepted exactly when it starts after today and within the term, overlaps no other, and
  keeps to the limit.
- An offered freeze is the longest from that day, and is accepted if neither the membership nor the
  date has changed. There's an offer whenever any freeze from that day would be accepted.
- No freeze that has started, and no billing date that has come, is added, removed or moved.

The proofs are about the membership as a value. They take today's date as given, and assume that no
other program writes these tables. The first three rules are also checked at each save.

**Only tested:** that the original billing dates are monthly; that a fair cancellation is accepted;
today's date at the gym; codes, tokens and who may call each route; locking and saving, under races,
crashes and retries; and the replies, lists and sheets. Requests and cancellations are also compared
with a day-by-day model. test/two_servers.py races two built servers, and slow/most_freezes.sh
builds the largest possible membership.
