# Reviews

## 2027-01-07, of c4fabfd
No bug found.

### For the owner to decide
Each of these was seen in the built server. The notes don't give the first three.
1. **A corrected member may get no code for 12 minutes.** Someone whose address was mistyped asks
   five times at their real one, and gets no mail. The desk corrects it, and they ask again. That gets
   202, but nothing is mailed, then or later: the five that were never sent have used up the address's
   limit. A request 12 minutes after the first is mailed. Neither they nor the desk can tell why.
2. **A retry doesn't always get the first reply,** though NOTES.md says so with no exception.
   - A refused request runs again. A correction got 409 `email_taken`, the other member was moved to
     another address, and the retry got 200 and made the correction. A refused freeze was booked in
     the same way, once the one that it overlapped had been canceled.
   - A key lasts a day. With its row aged by a day, a renewal's retry added a second renewal.
3. **A name can be blank.** `" "` is accepted, for an enrollment or a correction, and the
   accountant's sheet then shows no name.

NOTES.md or README.md gives the rest as rules. They're here because each could hurt someone.

4. **Whoever has a mistyped address can spend the member's 90 days.** They booked 90 days from
   tomorrow, and the correction signed them out but kept the freeze. Unless the desk cancels it that
   same day, it and the moved bills stay for good.
5. **A mistyped new term that starts today can't be undone.** With 120 `months` in place of 12,
   taking it straight back gets `started`, and the member keeps ten years of billing dates.
6. **A year from 2030-01-15 to 2031-01-15 has 13 bills,** the last of them for one day. So has a year
   from 2028-02-29 to 2029-02-28, by NOTES.md, and ten years from that day got 121.
7. **Anyone who shares the members' IP address can stop them from getting codes.** After 600 requests
   for strangers' addresses, a member's got 429. Behind a proxy without `STET_BEHIND_PROXY`, that's
   anyone at all.
8. **`/healthz` gets 200 while the database is down,** so a monitor wouldn't notice the 503s.

### What was tried
- **The rules:** 5,685 random bookings, cancellations, renewals and takings back for 120 members,
  aimed at the edges of terms, freezes and the 365 days. Every refusal, offer and date agreed with a
  day-by-day model written for this review, as did the sheets' totals. The upcoming list had each
  freeze once. A second server whose time zone was a day ahead went by its own date.
- **Odd input:** names with formulas, line breaks, NUL and emoji, 25 unusual addresses, the years 0
  to 9999, and bad ids, months, cursors and bodies. None got a 500.
- **Callers:** strangers, members on the staff's routes and on another's freeze, expired and ended
  tokens, and two members with one idempotency key.
- **At once:** up to 60 callers, 30 bookings against one member's limit, and 16 renewals under one key.
- **Restarts:** 2,400 changes with keys, while the server was killed or its database connections were
  cut 22 times. Each was made once.
- **Mail:** a relay with STARTTLS and a login, which refused, deferred or stalled on some addresses.
  The other members' codes came at once, and a correction didn't wait for the stalled mail.
- **Size:** a sheet of 200,000 freezes took 1.1 s, and renewing a member with 1,260 freezes 0.16 s.
- **Not tried:** days passing in a running server, or a change that spans midnight.

### What README.md calls proved
It said that the routes leave each decision to the rules, and save just what the rules made. The
claims say less. In a scratch copy, `stet prove` still passed with these slips, all at once:
- Booking, canceling, renewing and taking back each changed a copy of the membership, so they
  reported success and saved nothing.
- A freeze of over 30 days, or a renewal of over 12 months, got 400 before the rules saw it.

The committed code has neither slip, and README.md now calls those parts only tested.
