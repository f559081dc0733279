# Greenhouse climate schedule drafts

A TCP server for greenhouse heating and venting schedules. SPEC.md says what it's for.
