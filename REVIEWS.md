# Reviews

## 2027-01-07, at be3a6c1
**No bug found.** Some documented behaviour could still hurt a user, and is listed below.

### What was tried
All of it was over HTTP, with two copies of the built server on one database.
- **Figures.** 977 generated runs, each signed and then amended to another setup, and 200
  determinations of them. They had refills, ties, flat and falling curves, and the extreme setups.
  The replies, the views and the runs' sheet agreed with a separate model in exact fractions.
- **Odd input.** Exponents, extra places, huge numbers, nulls, repeated and misspelt fields, and bad
  dates and cursors. Names with formulas, quotes, line breaks and emoji went through both sheets.
- **Strangers, repeats and races.** Someone else's run, blank, determination and token. One key sent
  twelve times at once, and then for another run, body and caller. Two sign-offs, an added run and
  an amendment at once, 40 times. Six writers with keys lost and doubled none of 900 readings,
  though their server was killed and restarted.
- **Size.** A run of 1,000 readings and 100 large amendments shows in 0.1 s. With 90,000 runs and
  30,000 determinations, no list or sheet took over 1.5 s.

The sheet's limit of a million rows, and dilute results saved by earlier builds, weren't tried.

### For the owner to decide
The worst come first. Each run has a 25 mL sample and 0.1 mol/L titrant, and a point is (mL, pH).
1. **Should a pH curve with no jump outrank a colour change?** (0, 2.9), (1, 3.4) and (10, 4.6), and
   then a colour change at 25 with no pH, give 0.500 mL and 0.002000 mol/L. The colour gives
   0.100000. A wobble over one drop also beats a real jump: (0, 3), (5, 3.5), (5.01, 3.56), (24, 5)
   and (25, 10) give 5.005 mL, even with the colour change at 25. Nothing says that the two disagree.
2. **Should a determination's row be named for a run that it doesn't use?** Titres of 30.00 for
   "Batch 6", and 24.50 and 24.55 for "Batch 7", can be joined and signed, since `sample` needn't
   match. The sheet then reports "Batch 6" at 0.098100 mol/L, which comes wholly from Batch 7.
3. **What should a curve give if it stops short of `endpoint_ph`?** This is NOTES.md's open question.
   - With 8.2, the points (0, 3) and (10, 8.0), and then 12 mL with no pH, give no endpoint. The
     ticket's rule gives 10.400 mL, which does lie between two of the run's readings, as SPEC.md asks.
   - The colour change decides even where the run's own pH contradicts it. With 9.5 and
     `titrant_moles` of 2, (0, 1.8), (10, 4.4) with a colour change, and (15, 7.2) give `indicator`
     at 10.000 mL and 0.020000 mol/L, though the pH still hadn't got there at 15 mL.
4. **Should an old build that's still running be kept from signing?** README.md warns of this. The
   ticket's case 2 at 9.5 showed 0.040000 mol/L. A server from before `endpoint_ph`, left running
   through the upgrade, signed that same version at 0.020000, and the sheet shows that beside 9.500.
5. **Should a reading need a key or a version?** README.md warns of this too. After 49 mL and a
   refill to 0, a late resend of the 49 is accepted, and makes 98.00 mL delivered.
6. **Should a new setup have to say that it drops `endpoint_ph`?** The ticket asks for it as it is.
   But a correction that renames the sample and leaves that field out takes case 2 from 0.040000
   to 0.020000 mol/L.
7. **Should an unknown query parameter be refused,** as an unknown JSON field is?
   `/results.csv?to=2020-01-01`, a slip for `through`, gives every row, including those of 2027.
8. **Should `/healthz` ask the database?** As README.md says, it answers 200 with Postgres stopped,
   while `GET /runs` gets 503.
