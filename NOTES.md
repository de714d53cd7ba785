# Notes

## Open questions
- **How does a membership get here?** SPEC.md doesn't say. Staff enroll each member with a term, and
  billing is monthly from its first day. There's no way yet to renew a term or to change an address,
  and an address can be enrolled only once.
- **What if a billing date is moved into, or past, a freeze that was booked earlier?** Moving it by
  the new freeze's days alone could leave it inside the other, which SPEC.md forbids. So it moves by
  that freeze's days too, and the order in which freezes were booked makes no difference.
- **Which is "the longest freeze that would fit"?** The longest that starts on the day that was asked
  for. A later start might allow more, but isn't offered.
- **May a freeze start today?** No, tomorrow is the earliest, since today's bill may already have
  been taken. Nobody can backdate a freeze, even for an injury.
- **What if a later freeze lies in the days that a canceled one had added to the term?** It would
  then extend a term that it isn't part of. So the cancellation is refused until the later freeze
  has been canceled.

## Rules that must always hold
1. Nobody is frozen for more than 90 days in any 365 days in a row.
2. My term ends on its original end date plus all of my frozen days, and no day counts twice.
3. My billing dates stay strictly increasing, none falls inside a freeze, and each has moved by
   exactly the days that I was frozen before it.
4. If I'm refused and offered a shorter freeze, it's the longest that fits, and I get it if I ask
   at once.
5. The past stays as it was: a freeze that has started, or a billing date that has come, never changes.
6. Only I can request a freeze for me, once I've shown that the address is mine. Only I and the
   staff can see or cancel it.
7. The accountant's sheets count each frozen day once, in the month that it falls in.
