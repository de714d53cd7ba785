# Reviews

## 2027-01-07, of c4fabfd
No bug found.

### For the owner to decide
Each of these was seen in the built server. The notes don't give the first three.
1. **A corrected member may get no code for 12 minutes.** Someone whose address was mistyped asks
   five times at their real one, and gets no mail. The desk corrects it, and they ask again. That gets
   202, but nothing is mailed, then or later: the five that were never sent have used up the address's
   limit. A request 12 minutes after the first is mailed. Neither they nor the desk can tell why.
2. **A retry doesn't always get the first reply,** though NOTES.md says so with no exception.
   - A refused request runs again. A correction got 409 `email_taken`, the other member was moved to
     another address, and the retry got 200 and made the correction. A refused freeze was booked in
     the same way, once the one that it overlapped had been canceled.
   - A key lasts a day. With its row aged by a day, a renewal's retry added a second renewal.
3. **A name can be blank.** `" "` is accepted, for an enrollment or a correction, and the
   accountant's sheet then shows no name.

NOTES.md or README.md gives the rest as rules. They're here because each could hurt someone.

4. **Whoever has a mistyped address can spend the member's 90 days.** They booked 90 days from
   tomorrow, and the correction signed them out but kept the freeze. Unless the desk cancels it that
   same day, it and the moved bills stay for good.
5. **A mistyped new term that starts today can't be undone.** With 120 `months` in place of 12,
   taking it straight back gets `started`, and the member keeps ten years of billing dates.
6. **A year from 2030-01-15 to 2031-01-15 has 13 bills,** the last of them for one day. So has a year
   from 2028-02-29 to 2029-02-28, by NOTES.md, and ten years from that day got 121.
7. **Anyone who shares the members' IP address can stop them from getting codes.** After 600 requests
   for strangers' addresses, a member's got 429. Behind a proxy without `STET_BEHIND_PROXY`, that's
   anyone at all.
8. **`/healthz` gets 200 while the database is down,** so a monitor wouldn't notice the 503s.

### What was tried
- **The rules:** 5,685 random bookings, cancellations, renewals and takings back for 120 members,
  aimed at the edges of terms, freezes and the 365 days. Every refusal, offer and date agreed with a
  day-by-day model written for this review, as did the sheets' totals. The upcoming list had each
  freeze once. A second server whose time zone was a day ahead went by its own date.
- **Odd input:** names with formulas, line breaks, NUL and emoji, 25 unusual addresses, the years 0
  to 9999, and bad ids, months, cursors and bodies. None got a 500.
- **Callers:** strangers, members on the staff's routes and on another's freeze, expired and ended
  tokens, and two members with one idempotency key.
- **At once:** up to 60 callers, 30 bookings against one member's limit, and 16 renewals under one key.
- **Restarts:** 2,400 changes with keys, while the server was killed or its database connections were
  cut 22 times. Each was made once.
- **Mail:** a relay with STARTTLS and a login, which refused, deferred or stalled on some addresses.
  The other members' codes came at once, and a correction didn't wait for the stalled mail.
- **Size:** a sheet of 200,000 freezes took 1.1 s, and renewing a member with 1,260 freezes 0.16 s.
- **Not tried:** days passing in a running server, or a change that spans midnight.

### What README.md calls proved
It said that the routes leave each decision to the rules, and save just what the rules made. The
claims say less. In a scratch copy, `stet prove` still passed with these slips, all at once:
- Booking, canceling, renewing and taking back each changed a copy of the membership, so they
  reported success and saved nothing.
- A freeze of over 30 days, or a renewal of over 12 months, got 400 before the rules saw it.

The committed code has neither slip, and README.md now calls those parts only tested.

## 2027-01-07, of c446370
No bug found. The code is as it was for the review above, so this one looked where that didn't.

### For the owner to decide
Each of these was seen in the built server. The notes don't give the first two.

9. **A restored backup brings back tokens that had ended, though the log says otherwise.** A member
   signed in, the database was dumped, and they signed in again, so the first token got 401. The dump
   was restored and marked as a copy, as `stet doc SQL-OPERATIONS.backups` says. The server logged
   that "sessions and codes" had been cleared, but the first token booked a freeze. It isn't counted
   as a bug, since a restore undoes every later change, and a token lasts only 24 hours.
10. **A `STAFF_TOKEN` that ends in a line break locks the staff out.** That's easily done with a
    secret that's kept in a file. The server starts, and the token without the break gets 401.

NOTES.md or README.md gives the rest. They're here because each could hurt someone.

11. **A gym that leaves out `TIME_ZONE` gets no warning, and goes by UTC's date.** At 10:00 on
    January 8 in Sydney, a member canceled a freeze that began that day, and booked it again. That
    day's bill moved both times, though it may have been taken already.
12. **A mistyped first term can't be mended.** Enrolled for 2072 in place of 2027, a member gets
    `outside_term` for a freeze this year. A renewal from today gets `still_running`, and enrolling
    them again gets `email_taken`. The desk can only give that record another address and start a
    new one, which has a fresh 90 days.
13. **A server from before renewals that's left running can block a member's renewals.** README.md
    says to stop it, but nothing enforces that. After it booked a freeze for a renewed member,
    renewing them and taking the renewal back both got 500. Their next booking on the new build
    mended that.

### What was tried
- **Days passing:** three pairs of running servers had their clocks moved through more than 20 years
  each, in Santiago, Berlin and Lord Howe, always to just after or just before midnight. All 42,000
  random bookings, cancellations, renewals and takings back agreed with a new day-by-day model, as
  did the sheets and both lists. Tokens and codes ended on time.
- **Midnight:** 16 callers went through a real one in Yangon. Then it was put at 15 points in each
  kind of change, with and without a key, on a slow link to the database. No success came more than
  one round trip late, and no refusal or 503 changed anything.
- **Upgrading:** a build from before renewals, and then two of this one started at once on its
  database. Members, tokens, codes and retries all carried over, and the old build wouldn't restart.
- **Reading during changes:** 277 sheets and walks through the upcoming list, while another server
  booked, canceled and corrected. No freeze was lost or repeated, and no member had two names.
- **Restarts:** 1,500 enrollments with keys through 20 stops and kills, each made once with all its
  bills. A code that was waiting for a relay came after a kill, unless the address had been corrected.
  A server that hung in mid-change held that member up for 9 s at most.
- **Strangers and greedy callers:** behind a proxy, forging `X-Forwarded-For` didn't lift the limit,
  and a member's code came 1.3 s after 10,000 strangers' requests. Asking for a code, or trying a
  wrong one, took as long for a member as for anyone else. While 40 callers changed a membership with
  1,170 freezes, another member's bookings took 0.11 s at most.
- **Settings:** a database role with another date style and time zone, a pool of one connection, and
  bad time zones and senders. A server whose clock was 61 minutes ahead of the database's mailed no
  code, but one that was 59 minutes ahead or two hours behind did.
- **Not tried:** a connection pooler, a failover, or opening a sheet in a spreadsheet. What README.md
  calls proved wasn't checked again.
