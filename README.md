# Gym membership freezes

An HTTP service on Postgres, with which a gym's members pause their memberships. A freeze extends
the member's term and moves their later billing dates, up to 90 frozen days in any 365. Staff enroll
members, renew them, and correct their names and addresses. SPEC.md has the brief, and NOTES.md has
the decisions that it left open.

## Running it
Build it with `stet build`, which writes tmp/main, or for production with `stet release`.

| Setting | |
|-|-|
| `DATABASE_URL` | A database on Postgres 14 or later. The server creates its tables |
| `STAFF_TOKEN` | The staff's bearer token, of at least 16 bytes. It's compared exactly, so it must not begin or end with a space or a line break |
| `SMTP`, `MAIL_FROM` | The mail relay as HOST:PORT, and the sender's address. `SMTP=log` prints mail instead |
| `SMTP_LOGIN` | user:password@HOST, if the relay needs a login |
| `TIME_ZONE` | The gym's, such as Europe/Berlin. If it's missing or empty, the server goes by UTC's date, and logs a warning as it starts |
| `HOST`, `PORT`, `HOSTS` | Where it listens (127.0.0.1:8080), and the names that it answers to |
| `STET_BEHIND_PROXY` | Set it to `https` behind a proxy that ends TLS. Otherwise all callers share one limit on codes, and a stranger can stop everyone from signing in |

When you upgrade from a build that has no renewals, stop its servers before anyone is renewed, as
they would save a renewed member's dates wrongly. Such a build won't start on the database again.

To try it on a development database:

    export STAFF_TOKEN=[REDACTED] SMTP=log MAIL_FROM=desk@gym.example
    sh kit/bin/with-database tmp/main

Then, in another terminal, with CODE from the server's log and TOKEN from the third reply:

    staff="Authorization: Bearer [REDACTED]"
    curl 127.0.0.1:8080/members -H "$staff" --json '{"name": "Ann", "email": "ann@example.com", "starts_on": "2030-01-15", "ends_on": "2031-01-14"}'
    curl 127.0.0.1:8080/codes --json '{"email": "ann@example.com"}'
    curl 127.0.0.1:8080/sessions --json '{"email": "ann@example.com", "code": "CODE"}'
    curl 127.0.0.1:8080/me/freezes -H "Authorization: Bearer TOKEN" --json '{"starts_on": "2030-04-01", "ends_on": "2030-04-10"}'
    curl '127.0.0.1:8080/freezes.csv?month=2030-04' -H "$staff"

### Restoring a backup
A backup has tokens and codes that have ended since it was made. So after any kind of restore, and
before a server starts on it, mark the database as a copy, as the last line here does:

    pg_dump -Fc -f gym.dump gym

    createdb -O gym_role restored
    pg_restore -d restored gym.dump
    psql -d restored -c "update public.st_origin set is_copy = true"

The first start on a marked copy ends every member's token and code, and an ordinary restart ends
none. Make that start with the newest build, since an older one may use up the mark and leave the
tokens. A restore also undoes corrections, so repeat any new addresses before you let members in.

## Routes
| Who | Route | What it does |
|-|-|-|
| Anyone | `POST /codes` | Mails a code to `email`, if it's a member's |
| Anyone | `POST /sessions` | Trades an `email` and its `code` for a member's `token` |
| Member | `GET /me` | Shows their latest term, `earlier_terms` and `renewals`, and the billing dates and freezes of all terms |
| Member | `POST /me/freezes` | Freezes from `starts_on` to `ends_on`, including both |
| Member | `DELETE /me/freezes/:id` | Cancels their freeze before it starts |
| Staff | `POST /members` | Enrolls a `name` and `email`, for a term from `starts_on` to `ends_on` |
| Staff | `GET /members` | Lists the members, each with their latest term's `ends_on`. `?ending=2031-01` keeps those that end in that month, and `?email=` the one with that address (write `+` as `%2B`) |
| Staff | `GET /members/:id` | Shows a member as `/me` does |
| Staff | `PATCH /members/:id` | Corrects their `name`, `email` or both, and shows them. A new address signs them out |
| Staff | `POST /members/:id/renewals` | Extends their term by `months`, from 1 to 120. Once the term is over, begins a new one on `starts_on` |
| Staff | `DELETE /renewals/:id` | Takes back a member's latest renewal, before the first day that it added |
| Staff | `GET /freezes` | Lists the freezes that haven't started, soonest first |
| Staff | `DELETE /freezes/:id` | Cancels any freeze before it starts |
| Staff | `GET /freezes.csv?month=2030-04` | Downloads a month's freezes for the accountant |
| Anyone | `GET /healthz` | Says whether the server is taking requests. It doesn't check the database |

A list has up to 100 `items`. For more, pass its `next` as `?after=`. To retry an enrollment, a
correction, a freeze, a cancellation, a renewal or its taking back safely, send an `Idempotency-Key`
header, and retry within a day.

A refused freeze gets 409, with the `code` `too_soon`, `outside_term`, `overlaps` or `over_limit`.
`longest_that_fits` is null if no freeze can start on that day.

    {"error": "that would make more than 90 frozen days in 365", "code": "over_limit",
     "longest_that_fits": {"starts_on": "2030-09-01", "ends_on": "2030-11-19", "days": 80}}

A refused cancellation gets 409, with the `code` `started` or `later_freeze`. A refused renewal
has `still_running`, `term_ended`, `too_soon` or `too_long`, and one that can't be taken back has
`started`, `later_renewal` or `later_freeze`. An enrollment or a correction with another member's
address has `email_taken`.

## What's proved, and what's tested
### Proved
The rules keep these for a new membership, and through every booking, cancellation, renewal or taking
back (src/guarantees.stet, src/membership.stet, src/renewal.stet and src/memberships.stet):
- No 365 days in a row have more than 90 frozen days, whichever terms they're in.
- Terms never overlap, and each ends on its own original end plus its own frozen days.
- A member is enrolled with a bill for each monthly date in their term, and no other. Only a renewal,
  or taking one back, adds or drops one.
- Across all terms, billing dates strictly increase, and none is in a freeze. Each lies in a term, and
  is its original date plus that term's frozen days before it.
- No change adds, removes or moves a freeze that has started or a billing date that has come, except
  that a new term which begins today is billed today.

They decide as follows. A refusal gives the first condition that fails, in the order given here.
- A freeze is accepted exactly when it starts after today, starts within the latest term, overlaps no
  other, and keeps to the limit.
- An offered freeze is the longest from that day, and is accepted if neither the membership nor the
  date has changed. There's an offer whenever any freeze from that day would be accepted.
- A freeze is canceled exactly when it hasn't started, and the others would still lie within the
  term. One in an earlier term counts as started. The freeze with the latest dates can always be
  canceled before it starts, and canceling one that was just booked puts every date back.
- A renewal is accepted exactly when it extends a term that isn't over, or follows one that is with a
  new term from today or later, and leaves at most 120 billing dates after today and an original end
  no later than 2999.
- A renewal adds a bill for each of its months, on the term's next monthly dates, and moves no bill or
  freeze. The term's original end becomes the day before the next monthly date after those.
- A renewal is taken back exactly when the days that it added haven't begun, it's the member's latest,
  and no freeze starts in those days. That restores the term, and removes just the bills that were
  originally due after the restored term's original end.
- A renewal that was just made can be taken back, unless it begins a term that same day, and that puts
  every date back.

The routes keep these (src/corrections.stet, src/freezes.stet, src/members.stet,
src/memberships.stet, src/renewals.stet, src/report.stet and src/main.stet):
- Nobody is enrolled with more than 120 billing dates, since each enrollment's are counted before
  they're saved. That a longer term gets `bad_term`, and a shorter one is accepted, is only tested.
- A booking goes to the caller's own membership, and a renewal to the member in its path. The rules
  are given the dates, months or id that were sent.
- A booking, a cancellation, a renewal or its taking back is only reported as done if the rules
  accepted it. If they refuse it, the reply has their reason, and for a booking their offer.
- Those four changes go by the date that was read in their own transaction. Each checks that it's
  still that date once its rows are written.
- The routes are given the time zone that was read from `TIME_ZONE`, or else a warning has been
  logged. What the warning says, and that there's just one, are only tested.
- A booking's reply has the dates that were sent, and the term's end and billing dates that came back
  from saving. A renewal's reply shows the membership that came back from saving.
- A correction asks to save the fields that were sent, and any other as it was, for the member in its
  path. Its only other write is to sign them out, and its reply shows them as read after the save.
  That those writes change no dates, and no other member, is only tested.
- A new address is only saved once a search has found nobody with it, and the member's token and the
  old address's codes have been ended. If the search finds someone, the reply is 409 `email_taken` and
  nothing is written. Keeping the address signs nobody out, and is never refused as taken. That the
  search and the signing out work is only tested.
- `GET /me` and `GET /members/:id` show the terms, billing dates, freezes and renewals just as they
  were read, with the freezes in the order of their dates. That the earlier terms are oldest first
  is only tested.
- A sheet's `days_in_month` counts exactly those days of the freeze that fall in the month that was
  asked for. Finding the month's freezes, and the other columns, are only tested.

### Where the proofs stop
- The routes should refuse no valid request that the rules would accept, and should save exactly the
  change that the rules made. Both are only tested. What's proved is that whatever they do ask to save
  keeps the first five rules above.
- The proofs can't see what SQL does. Locking, saving, and reading the right rows in the right order
  are only tested, and so is the id in a booking's reply.
- For views, cancellations and sheets, the proofs are of the functions that do the work. That each
  route calls them for the right member, and sends what they return, is only tested.
- They take the caller and the date at the gym as given, and assume that no other program writes
  these tables. Reading a date from JSON or SQL, and writing one, are only tested.
- They're about calls that return, so they don't rule out a panic or running out of time.

### Checked at each save
The limit, the terms' order and ends, and the moved billing dates are checked again before a
membership is saved, and a change that would leave one broken gets 500. That check is proved to pass
exactly the memberships that keep those rules, with their freezes apart and each within a term.

The database refuses to store one address for two members. That addresses reach it in lower case is
only tested.

### Only tested
| What | How |
|-|-|
| Saved rows, replies, lists and sheets | Compared with a day-by-day model, through requests, cancellations, renewals, corrections, lapses, restarts and passing days (src/whole_gym.tests) |
| Finding members by month or address | Examples, at a month's first and last days, and over two pages |
| That nobody is given a blank name | Each white space character, some that only look like one, and random mixes, in enrollments and corrections. Also a member whose stored name is blank |
| Members who were stored before there were renewals | Renewed after the migration has run on their rows |
| Which freezes a sheet has | Also at a year's end, in February, after they've started, and over many batches |
| The date at the gym | Around midnight in three time zones, for requests, cancellations and the upcoming list. Also with midnight falling at each step of a slow booking, cancellation, renewal or taking back |
| Codes, tokens, and who may call each route | Examples, and each route as each kind of caller |
| That a new address shuts out whoever has the old one | Their token, their codes, mail that's waiting, and a sign-in or a booking that's under way |
| That an ended token or code stays ended | Every one that was given out is tried again, through random sign-ins, corrections, restarts, backups and restores (src/restores.tests) |
| That no reply gives away another's freeze, or who is a member | One scene with the secret and one without, but see NOTES.md on ids. Requests for a code are also compared while the database is slow or failing. How long any other reply takes isn't compared |
| The limits on codes | Each address's mail is counted through random requests, enrollments, corrections and restarts. Examples of earning more codes, and of the limit on an IP address |
| Races | Simulated between requests, cancellations, renewals, corrections and codes. test/two_servers.py races two built servers for a code, for the limit, for an address and for renewals |
| Crashes and retries | Simulated for a request, a correction, a renewal and its taking back, but not for a cancellation or an enrollment |
| The largest membership that can be made in a day | slow/most_freezes.sh, which the gate doesn't run |
