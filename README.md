# Green Wave Offsets

An HTTP service on Postgres that derives traffic lights' timings from the offsets along each street,
and finds the loops of streets that can't agree. SPEC.md has the brief.
