# Hygiene inspection grading

An HTTP service on Postgres that grades a county's kitchen inspections. SPEC.md says what it's for.
