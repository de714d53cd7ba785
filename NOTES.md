# Notes

## Open questions
None.

## Rules that must always hold
1. Nobody is frozen for more than 90 days in any 365 days in a row, whatever renewals or lapses fall
   in them.
2. My terms never overlap. Each ends on its own original end plus its own frozen days, and no day
   counts twice.
3. Across all of my terms, my billing dates stay strictly increasing, and none falls inside a freeze.
   Each has moved by exactly the days that I was frozen before it in its own term.
4. If I'm refused and offered a shorter freeze, it's the longest that fits, and I get it if I ask
   at once.
5. The past stays as it was: a freeze that has started, or a billing date that has come, never changes.
6. Only I can request a freeze for me, once I've shown that the address is mine. Only I and the
   staff can see or cancel it.
7. The accountant's sheets count each frozen day once, in the month that it falls in.
8. A renewal adds exactly as many billing dates as it has months, and moves no billing date or freeze
   that I had. Taking it straight back puts every date back.
9. Correcting my name or address changes none of my terms, billing dates, freezes or renewals, and
   nothing about any other member.
10. No two members ever have the same address.
11. Once my token has ended, neither a restart nor a restore that's marked as a copy brings it back.
12. However often anyone asks, each server mails me about five codes an hour at most, and no reply
    tells them whether I'm a member.
13. Nobody is enrolled with more than 120 billing dates, or given a blank name.

## Other rules
### Terms and bills
- Staff enroll each member with a first term. It has both dates in the years 1900 to 2999, and at
  most 120 billing dates, or it gets 400. So ten years from 2028-02-29 end on 2038-02-27. A member
  who is stored with 121 keeps them.
- A term includes its first and last days.
- A term can't be corrected or ended, nor can a renewal that has started.
- A member is billed on the term's first day, and then on that day of each month, or on the last day
  of a month that's too short. The service keeps those dates, and takes no payments.
- A bill is due on a term's last day, if that's a monthly date. So a year from January 15 to
  January 15 has 13 bills, and so has one from 2028-02-29 to 2029-02-28.
- A billing date on a freeze's first day counts as later, and moves.
- A billing date that's moved into, or past, a freeze that was booked earlier moves by that freeze's
  days too. So the order in which freezes were booked makes no difference.

### Renewals
- Up to and including the latest term's last day, as freezes have left it, a renewal extends that
  term, even if it hasn't begun. It adds the next monthly dates, counted from the term's first day,
  and the original end becomes the day before the one that would follow them.
- Once that term is over, a renewal begins a new one, today or later, which is billed monthly from
  its own first day. Freezes of earlier terms move none of its dates.
- A renewal can't leave a member more than 120 billing dates after today, or an original end past
  2999. Any real date is good input for its `starts_on`, so one in the year 3000 gets `too_long`.
- Only a member's latest renewal can be taken back, before the first day that it added, and if no
  freeze starts in the days that it added. That first day is a new term's first, or the day after the
  term would have ended without the renewal, so it moves when a freeze is booked or canceled.
- A new term that starts today is billed today, and has started, so it can't be taken back.
- A renewal that's taken back is deleted. The member isn't mailed about a renewal, or its removal.
- In `GET /members`, an empty `?ending=` or `?email=` is malformed, as is a month in the year 0.

### Freezes
- A freeze can start tomorrow at the earliest, since today's bill may already have been taken. Nobody
  can backdate one, even for an injury.
- A freeze has to start within the latest term as it now stands, and may run past its end. Freezes
  may touch, but not overlap.
- "The longest freeze that would fit" is the longest that starts on the day that was asked for. A
  later start might allow more, but isn't offered.
- If a request breaks several rules, its code is the first that applies of `too_soon`,
  `outside_term`, `overlaps` and `over_limit`. For a cancellation, `started` comes first.
- Freezes that are booked for later count toward the limit, as past ones do.
- A freeze has started once it's its first day at the gym. It can't be shortened after that.
- A freeze can't be canceled while a later one lies in the days that it added to the term. The later
  one has to be canceled first.
- A canceled freeze is deleted, so it's in no list or sheet. The member isn't mailed about it.
- A month's sheet has every freeze with a day in that month, whether or not it has started, and
  gives both its whole length and its days in the month. It may be downloaded before the month is
  over, and nothing marks it as unfinished.

### Corrections
- Staff can correct a member's name and address at any time, even once their term is over. Nobody is
  mailed, and no record is kept of the old ones. Every sheet has the new ones, even a past month's.
- A new address ends the member's token, and the codes that were mailed to the old address or are
  waiting to be. Whoever has the old address may not be the member, so by rule 6 they have to sign in
  at the new one. Freezes that were booked before then stay. A request that was on its way with the
  old token does nothing, and gets 401, or 503 if its body took some seconds to come.
- A new name, or the address that the member already has, ends no token or code.
- The old address is free at once, to be enrolled or given to another member.
- A bad correction gets 400 before an unknown member gets 404.

### Callers and requests
- A booking, a cancellation, a renewal or its taking back is undone if it's still being saved at the
  gym's midnight, and gets 503. Sent again, it goes by the new date. Only one whose commit is under
  way can land after midnight.
- A name has up to 200 characters, and is kept exactly as it was sent. It's blank if it has nothing
  but what Unicode calls white space, which a zero-width space isn't. A member whose stored name is
  blank keeps it until it's corrected, and can do all that any other can.
- An address is ASCII, and has a dot in its domain. Its case is ignored.
- A code lasts an hour, and using it ends the address's other codes.
- A member can be mailed five codes at once, and then one every 12 minutes. A request past that, or
  for an address that's no member's, gets 202 like any other. It doesn't count toward the address's
  five, and isn't mailed later.
- One IP address may ask for about 600 codes an hour, whether or not they're mailed, and try as many.
  After that it gets 429.
- A retry with an idempotency key gets the first reply, even if that freeze has since been canceled,
  that renewal taken back, or that name or address corrected. But a request that was refused runs
  again when it's retried, and may then succeed.
- An idempotency key is only sure to last a day. After that, a retry may be carried out again.
- There's no limit on how often a member may book and cancel.
- Members, freezes and renewals are numbered in order, so a member's own ids tell them about how many
  of each the gym has had. They don't tell whose, or for which days.
- `/healthz` doesn't fail while the database is down, though every other route then gets 503.
- A token lasts 24 hours, and a member's new token ends their last one.
- The staff share one token, and can't request a freeze for a member.
