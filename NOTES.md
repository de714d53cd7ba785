# Notes

## Open questions
- **How does a membership get here?** SPEC.md doesn't say. Staff enroll each member with a term, and
  billing is monthly from its first day.
- **Should staff be able to renew, correct or end a membership?** They can't, and an address can be
  enrolled only once. So a member who renews can't freeze again under the same address, a mistyped
  term stays wrong, and whoever owns a mistyped address can sign in as that member. Each would take
  a new route, and a rule for the freezes and bills that are already there.
- **Is a bill due on a term's last day?** It is, if that's a monthly date. So a year from January 15
  to January 15 has 13 bills, and so has one from 2028-02-29 to 2029-02-28. The alternative is to
  leave that bill out.
- **What if a billing date is moved into, or past, a freeze that was booked earlier?** Moving it by
  the new freeze's days alone could leave it inside the other, which SPEC.md forbids. So it moves by
  that freeze's days too, and the order in which freezes were booked makes no difference.
- **Which is "the longest freeze that would fit"?** The longest that starts on the day that was asked
  for. A later start might allow more, but isn't offered.
- **May a freeze start today?** No, tomorrow is the earliest, since today's bill may already have
  been taken. Nobody can backdate a freeze, even for an injury.
- **What if a later freeze lies in the days that a canceled one had added to the term?** It would
  then extend a term that it isn't part of. So the cancellation is refused until the later freeze
  has been canceled.
- **May a member know how busy the gym is?** Members and freezes are numbered in order, so a member's
  own ids tell them about how many of each the gym has had. They don't tell whose, or for which
  days. Hiding that would take random ids.
- **May a month's sheet be downloaded before the month is over?** It may, and nothing marks it as
  unfinished, though the rest of its freezes can still be booked or canceled. It could be refused.
- **How often may a member book and cancel?** There's no limit. A booking with an idempotency key
  keeps up to some 3 KB for a day, so one member's script could add gigabytes. A rate limit would
  stop that.
- **Should `/healthz` fail while the database is down?** It doesn't, though every other route then
  gets 503. If it did, a monitor would notice, and a load balancer would drop all servers at once.

## Rules that must always hold
1. Nobody is frozen for more than 90 days in any 365 days in a row.
2. My term ends on its original end date plus all of my frozen days, and no day counts twice.
3. My billing dates stay strictly increasing, none falls inside a freeze, and each has moved by
   exactly the days that I was frozen before it.
4. If I'm refused and offered a shorter freeze, it's the longest that fits, and I get it if I ask
   at once.
5. The past stays as it was: a freeze that has started, or a billing date that has come, never changes.
6. Only I can request a freeze for me, once I've shown that the address is mine. Only I and the
   staff can see or cancel it.
7. The accountant's sheets count each frozen day once, in the month that it falls in.

## Other rules
- A term includes its first and last days, lasts at most ten years before freezes, and has both dates
  in the years 1900 to 2999.
- A member is billed on the term's first day, and then on that day of each month, or on the last day
  of a month that's too short. The service keeps those dates, and takes no payments.
- A billing date on a freeze's first day counts as later, and moves.
- A freeze has to start within the term as it now stands, and may run past its end. Freezes may
  touch, but not overlap.
- If a request breaks several rules, its code is the first that applies of `too_soon`,
  `outside_term`, `overlaps` and `over_limit`. For a cancellation, `started` comes first.
- Freezes that are booked for later count toward the limit, as past ones do.
- A freeze has started once it's its first day at the gym. It can't be shortened after that.
- A booking or a cancellation that's still being saved at the gym's midnight is undone, and gets
  503. Sent again, it goes by the new date. Only one whose commit is under way can land after midnight.
- A canceled freeze is deleted, so it's in no list or sheet. The member isn't mailed about it.
- A month's sheet has every freeze with a day in that month, whether or not it has started, and
  gives both its whole length and its days in the month.
- An address is ASCII, and has a dot in its domain. Its case is ignored.
- A code lasts an hour, and using it ends the address's other codes. Each server mails an address
  about five an hour at most. Asking for one gets the same reply whether or not the address is a
  member's.
- One IP address may ask for about 600 codes an hour, and try as many. After that it gets 429.
- A retry with an idempotency key gets the first reply, even if that freeze has since been canceled.
- A token lasts 24 hours, and a member's new token ends their last one.
- The staff share one token, and can't request a freeze for a member.
