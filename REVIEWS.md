# Reviews

The owner has since answered the questions below. The program changed for the first review's 1 (but
not its wobble), 2 and 7, and for the second's 1 and 5. The others need no change.

## 2027-01-07, at be3a6c1
**No bug found.** Some documented behaviour could still hurt a user, and is listed below.

### What was tried
All of it was over HTTP, with two copies of the built server on one database.
- **Figures.** 977 generated runs, each signed and then amended to another setup, and 200
  determinations of them. They had refills, ties, flat and falling curves, and the extreme setups.
  The replies, the views and the runs' sheet agreed with a separate model in exact fractions.
- **Odd input.** Exponents, extra places, huge numbers, nulls, repeated and misspelt fields, and bad
  dates and cursors. Names with formulas, quotes, line breaks and emoji went through both sheets.
- **Strangers, repeats and races.** Someone else's run, blank, determination and token. One key sent
  twelve times at once, and then for another run, body and caller. Two sign-offs, an added run and
  an amendment at once, 40 times. Six writers with keys lost and doubled none of 900 readings,
  though their server was killed and restarted.
- **Size.** A run of 1,000 readings and 100 large amendments shows in 0.1 s. With 90,000 runs and
  30,000 determinations, no list or sheet took over 1.5 s.

The sheet's limit of a million rows, and dilute results saved by earlier builds, weren't tried.

### For the owner to decide
The worst come first. Each run has a 25 mL sample and 0.1 mol/L titrant, and a point is (mL, pH).
1. **Should a pH curve with no jump outrank a colour change?** (0, 2.9), (1, 3.4) and (10, 4.6), and
   then a colour change at 25 with no pH, give 0.500 mL and 0.002000 mol/L. The colour gives
   0.100000. A wobble over one drop also beats a real jump: (0, 3), (5, 3.5), (5.01, 3.56), (24, 5)
   and (25, 10) give 5.005 mL, even with the colour change at 25. Nothing says that the two disagree.
2. **Should a determination's row be named for a run that it doesn't use?** Titres of 30.00 for
   "Batch 6", and 24.50 and 24.55 for "Batch 7", can be joined and signed, since `sample` needn't
   match. The sheet then reports "Batch 6" at 0.098100 mol/L, which comes wholly from Batch 7.
3. **What should a curve give if it stops short of `endpoint_ph`?** This is NOTES.md's open question.
   - With 8.2, the points (0, 3) and (10, 8.0), and then 12 mL with no pH, give no endpoint. The
     ticket's rule gives 10.400 mL, which does lie between two of the run's readings, as SPEC.md asks.
   - The colour change decides even where the run's own pH contradicts it. With 9.5 and
     `titrant_moles` of 2, (0, 1.8), (10, 4.4) with a colour change, and (15, 7.2) give `indicator`
     at 10.000 mL and 0.020000 mol/L, though the pH still hadn't got there at 15 mL.
4. **Should an old build that's still running be kept from signing?** README.md warns of this. The
   ticket's case 2 at 9.5 showed 0.040000 mol/L. A server from before `endpoint_ph`, left running
   through the upgrade, signed that same version at 0.020000, and the sheet shows that beside 9.500.
5. **Should a reading need a key or a version?** README.md warns of this too. After 49 mL and a
   refill to 0, a late resend of the 49 is accepted, and makes 98.00 mL delivered.
6. **Should a new setup have to say that it drops `endpoint_ph`?** The ticket asks for it as it is.
   But a correction that renames the sample and leaves that field out takes case 2 from 0.040000
   to 0.020000 mol/L.
7. **Should an unknown query parameter be refused,** as an unknown JSON field is?
   `/results.csv?to=2020-01-01`, a slip for `through`, gives every row, including those of 2027.
8. **Should `/healthz` ask the database?** As README.md says, it answers 200 with Postgres stopped,
   while `GET /runs` gets 503.

## 2027-01-07, at d0d9914
**No bug found.** This looked where the review above didn't, and its eight questions still stand.

### What was tried
All of it was over HTTP, with the built server.
- **Upgrades.** One database went through b11abdf, 8047a20, 5d9e443, 548f4ef and this build, and
  each added 60 runs, many of them dilute, and amended earlier ones. What was signed was shown as
  before, and 1,125 old keys got their first replies. A dilute run that was signed as 0.000000 gave
  0.00000045 once it was approved, and a determination of two such runs was right.
- **A restore.** After `pg_dump` and `pg_restore`, both sheets were the same, a new run could be
  signed, and the database still refused changes to signed rows.
- **A failing database.** Its connections were cut about 200 times, often at a commit. Retries with
  keys lost and doubled nothing. Of 1,000 readings without keys, each that got 201 was saved once,
  and so were 38 of the 102 that got 503. Under more cuts, a sheet or a view was whole or got 503.
  While psql held one run's lock, 30 requests for it got 503 at 30 s, and another run's waited 28 s.
- **The sheet's limit,** with rows added by SQL. 500,000 rows took 4 s, and eight such downloads at
  once held no reading up for over 0.6 s. A million got 507, as NOTES.md says. With 1.6 million, a
  day's sheet took 1.1 s.
- **The rest.** Four copies starting at once on an empty database, the daily limit with 16 callers,
  every page of five lists, odd paths, methods, keys and filters, and 32 odd names.

### For the owner to decide
The worst come first. Each run has a 25 mL sample and 0.1 mol/L titrant, unless it says otherwise.
1. **Should an old build be able to start on an upgraded database?** This adds to question 4 above.
   Stopping it, as README.md says, isn't enough, since a rollback or a restart brings it back.
   548f4ef started with just a line in its log, and signed the ticket's case 2 at 9.5 as 0.020000
   mol/L, where this build had shown 0.040000.
2. **Should a determination show what its blank is?** Titres of 24.50 and 24.55 for HCl accept, as
   their blank, a 12 mL run on 5 mL of "Wine 3" for tartaric acid. That gives 0.050100 mol/L, against
   0.098100 with no blank. README.md's rule allows it, but one mistyped id is enough, and the
   determination shows only that run's id, version and titre.
3. **Should one analyst be able to spoil a day's sheet for good?** It takes deliberate abuse. Ann
   amended each of her 250 signed runs 80 times, with the longest names and reason in 4-byte
   characters, in under two minutes. `/results.csv` for that one day then got 507 for instructors
   (200 runs didn't do it). NOTES.md says to download it in parts, but no part is smaller than a day
   and no amendment can be deleted. So Bob's run of that day was in no sheet but his own.
4. **Should the same runs have two current results?** Titres of 24.50, 24.55, 24.60, 26.00 and 26.05
   were signed at 0.098200 mol/L, and the last two again, by themselves, at 0.104100. The sheet has
   both as current for one sample, and neither determination mentions the other.
5. **Should a replaced reading have to repeat its `kind`?** After 0, 10, a refill to 12 and a colour
   change at 20, replacing the refill with `{"ml": 12.05}` makes it an addition. The endpoint goes
   from 18.000 to 20.000 mL, where 17.950 was meant. A refill to a lower reading gets `goes_down`.
6. **Should two accounts be able to share a name?** A second "Ann" and a second "admin" are accepted,
   and the sheets give only names, so they can't say whose result it is or who signed it.
7. **Should README.md say that a sheet changes some names?** Samples such as `007`, `3-4` and
   `2027-01-07` get a `'` in front, so that a spreadsheet won't convert them. A program that matches
   them to its own sample ids has to take that off.
