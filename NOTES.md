# Notes

## Open questions
None.

## What must always hold
1. The volume delivered is the sum of the differences between readings, within each segment between
   refills.
2. No reading is above the burette's capacity, and readings never go down within a segment.
3. An endpoint lies between two readings of the same run.
4. A signed-off run never changes. A correction is an amendment, and that never changes either.
5. Only an instructor signs a run off, and only as it was when they reviewed it.
6. Nobody but me changes my readings, and only instructors and I can see them.
7. A reading that I was told is saved isn't lost, and a retry that's recognized by its key doesn't
   record it twice. A reading that names a version is never recorded twice.
8. An amendment's setup and results are those of the signed run, with every amendment so far, as
   they were worked out when it was added.
9. Only an account's newest token signs it in, and the admin's is always ADMIN_TOKEN. Only the
   admin lists accounts, and the list never shows a token or its hash.
10. Starting a run never changes another.
11. No row is marked as reviewed unless an instructor other than the run's analyst entered it.
12. The analyst can never use up a run's last 20 amendments.
13. A newly worked-out concentration is within 0.05% of the exact one, so it's zero only if the
    endpoint is. A determination's is never zero.
14. A determination's sign-off never changes. Its figures follow from just the reviewed runs that
    its signer saw, and it's current only while none of them has changed.
15. A determination's used titres are within its tolerance, and no larger group is.
16. Only its analyst and instructors see a determination, and nothing done to one changes a run.
17. A determination has only its analyst's runs, each of them once. Only its analyst adds one, and
    only until its first sign-off. Only another instructor signs it.
18. A `set_ph` endpoint is within 0.005 mL of where its step's line has the setup's pH.
19. A run with no `endpoint_ph` goes by its steepest step or its colour change, and a curve that
    ends before the colour change never gives it a newly worked-out endpoint.
20. Whatever is already signed or amended keeps its readings, setup and figures.
21. A determination's new sign-off names the sample of a run that it used.
22. Once this build has started on a database, no earlier build starts on it.
23. A replaced reading keeps its kind, unless the correction names another.
24. A list or a sheet never ignores a query parameter that it doesn't take.

## Other rules
- A refill's reading may be anything on the scale, even above the one before it, as after draining a
  bubble. The step across it never counts as delivered.
- A pH at just two volumes has no steepest part, so it takes three to make a curve, unless the setup
  has an `endpoint_ph`.
- Rule 3's two readings are the endpoint's own `from_reading` and `to_reading`. So a `set_ph` volume
  outside its step is no endpoint even if the run has other readings beyond it, and a near miss that
  rounds to the step's end is kept.
- If the pH is read several times at one delivered volume, the last counts.
- Without an `endpoint_ph`, the first of several steps that are equally steep has the endpoint. A
  flat curve has none, with or without one.
- An `endpoint_ph` of null is the same as none, but a `kind` of null gets 400.
- A run has at most one colour change, and it's on an addition.
- Correcting an open run leaves no trace but its version. A run can't be deleted.
- An open run's results are worked out each time, so an upgrade can change them and leave its version
  as it was.
- Nobody signs off their own run, not even an instructor.
- An approval leaves the earlier rows' `reviewed` as it was. A run needn't have been amended to get
  one, and the analyst may amend it again afterwards.
- A run that has no endpoint can be signed off, as a record of a failed attempt.
- A concentration that's exactly halfway between two last digits goes to the even one.
- A concentration is written with at least six places, and has no trailing zeros beyond those.
- A run has at most 1,000 readings and 100 amendments. A request has at most 100 corrections and
  64 KiB, and an account starts about 1,000 runs a day at most.
- The limit of 100 amendments is for old runs too, even one whose analyst used more than 80.
- An account also makes about 1,000 determinations a day at most. They're counted apart from its
  runs, but the refusal is the same 429 `too_many_runs`.
- There's no rate limit, since the admin hands out the accounts. Each change that has an
  `Idempotency-Key` keeps about 500 bytes for a day.
- Runs and determinations are numbered across the lab, so an analyst can tell how many others there
  are.
- A burette holds up to 1,000 mL and a sample is up to 10,000 mL. A titrant is up to 50 mol/L, a
  coefficient is 1 to 20, and a pH is -2 to 16, to three places. A name has up to 100 characters,
  and a reason up to 1,000.
- A name or a reason can't have a NUL character, which Postgres can't keep. It gets a 400 that
  doesn't name the field.
- Of several unknown query parameters, the first is named. A 401, a 403 or a known parameter's bad
  value comes before it. Routes other than the lists and sheets ignore their query.
- Someone else's run or determination gets the same 404 as one that doesn't exist.
- Setups are compared exactly, so "HCl" isn't "hcl". Runs that aren't used, or have no endpoint,
  have to match too. While a determination's setups differ, no run can be added to it.
- Making a determination of over ten runs gets 422 `too_many_replicates`, and of none gets 400.
- A run that's named for a determination gets its 404 before any other refusal, except that a new
  one's `runs` are counted first. Then come 403, 409 `signed_off`, `duplicate_run`,
  `too_many_replicates` and `setups_differ`.
- Any change to one of its runs ends a determination's current sign-off, even an approval or a
  change to an unused run, which leave the figures as they were.
- A determination can't be deleted.
- A sheet is built in memory, so one of about a million rows gets 507, and has to be downloaded in
  parts with `from` and `through`. Long names and reasons bring that limit down. A run that was
  amended in a later part is in both.
