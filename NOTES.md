# Notes

## What must always hold
**Readings and results**

1. The volume delivered is the sum of the differences between readings, within each segment between
   refills.
2. No reading is above the burette's capacity, and readings never go down within a segment.
3. An endpoint lies between two readings of the same run, which are its own `from_reading` and
   `to_reading`.
4. A `set_ph` endpoint is within 0.005 mL of where its step's line has the setup's pH.
5. With no `endpoint_ph`, a curve that ends before the colour change never gives a newly worked-out
   endpoint.
6. A newly worked-out concentration is within 0.05% of the exact one, so it's zero only if the
   endpoint is. A determination's is never zero.
7. A reading that its analyst was told is saved isn't lost. It's never recorded twice if it names a
   version, or if its retry is recognized by its key.
8. A replaced reading keeps its kind, unless the correction names another.

**Signing and amending**

9. A signed-off run, an amendment and a determination's sign-off never change, even in an upgrade.
   A correction to a signed-off run is an amendment.
10. Only an instructor other than its analyst signs off a run or a determination, and only as it was
    when they reviewed it. No row is marked as reviewed unless such an instructor entered it.
11. An amendment's setup and results are those of the signed run, with every amendment so far, as
    they were worked out when it was added.
12. The analyst can never use up a run's last 20 amendments.

**Determinations**

13. A determination has only its analyst's runs, each of them once. Only its analyst adds one, and
    only until its first sign-off.
14. Its used titres are within its tolerance, and no larger group is.
15. A sign-off's figures follow from just the reviewed runs that its signer saw, and a new one names
    the sample of a run that it used. It's current only while none of those runs has changed.

**Access**

16. Only its analyst and instructors see a run or a determination, and only its analyst changes a
    run's readings.
17. Starting a run never changes another, and nothing done to a determination changes a run.
18. Only an account's newest token signs it in, and the admin's is always ADMIN_TOKEN. Only the
    admin lists accounts, and the list never shows a token or its hash.
19. A list or a sheet never ignores a query parameter that it doesn't take.
20. No build from before the migration `refuse_earlier_builds` starts on a database that has run it.

## Other rules
**Runs**
- A refill's reading may be anything on the scale, even above the one before it, as after draining a
  bubble.
- A `set_ph` volume that's outside its step is no endpoint even if the run has other readings beyond
  it, but a near miss that rounds to the step's end is kept.
- An `endpoint_ph` of null is the same as none, but a `kind` of null gets 400.
- Correcting an open run leaves no trace but its version.
- A run that has no endpoint can be signed off, as a record of a failed attempt.
- A run needn't have been amended to get an approval, and the analyst may amend it afterwards.
- A concentration is written with at least six places, and has no trailing zeros beyond those.

**Determinations**
- Setups are compared exactly, so "HCl" isn't "hcl". Runs that aren't used, or have no endpoint,
  have to match too. While a determination's setups differ, no run can be added to it.
- Making a determination of over ten runs gets 422 `too_many_replicates`, and of none gets 400.
- A run that's named for a determination gets its 404 before any other refusal, except that a new
  one's `runs` are counted first. Then come 403, 409 `signed_off`, `duplicate_run`,
  `too_many_replicates` and `setups_differ`.
- Any change to one of its runs ends a current sign-off, even an approval or a change to an unused
  run, which leave the figures as they were.

**Both**
- Neither a run nor a determination can be deleted.
- They're numbered across the lab, so an analyst can tell how many others there are. But someone
  else's gets the same 404 as one that doesn't exist.
- Of several unknown query parameters, the first is named. A 401, a 403 or a known parameter's bad
  value comes before it. Routes other than the lists and sheets ignore their query.

**Limits**
- A request has at most 100 corrections and 64 KiB.
- An account starts about 1,000 runs a day at most, and makes as many determinations. They're
  counted apart, but either refusal is 429 `too_many_runs`.
- There's no rate limit, since the admin hands out the accounts. Each change that has an
  `Idempotency-Key` keeps about 500 bytes for a day.
- A burette holds up to 1,000 mL and a sample is up to 10,000 mL. A titrant is up to 50 mol/L, a
  coefficient is 1 to 20, and a pH is -2 to 16, to three places. A name has up to 100 characters,
  and a reason up to 1,000.
- A name or a reason can't have a NUL character, which Postgres can't keep. It gets a 400 that
  doesn't name the field.
- A sheet is built in memory, so one of about a million rows gets 507, and has to be downloaded in
  parts with `from` and `through`. Long names and reasons bring that limit down. A run that was
  amended in a later part is in both.
