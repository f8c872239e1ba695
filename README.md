# Titration Burette Run Log

An HTTP service on Postgres that records titration runs. SPEC.md describes it.
