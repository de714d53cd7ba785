# Gym membership freezes

An HTTP service on Postgres, with which a gym's members pause their memberships. SPEC.md describes it.
