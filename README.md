# Titration Burette Run Log

An HTTP service that records titrations in Postgres. Analysts (students or chemists) enter burette
readings, refills, and pH or a colour change. It works out the volume delivered, the endpoint and
the analyte's concentration. Instructors sign runs off, later corrections are kept as amendments,
and the results download as a CSV sheet. A determination combines replicate runs and a blank into
the one figure that's reported, and is signed off too.

## Running it
It needs Postgres 14 or later to be installed.

    export ADMIN_TOKEN=$(openssl rand -hex 16)
    stet build
    kit/bin/with-database tmp/main &

That serves http://127.0.0.1:8080 from a development database. For real use, build it with
`stet release`, and set DATABASE_URL, ADMIN_TOKEN and, if need be, HOST, PORT and HOSTS (the names
that it answers to). It creates its own tables, and several copies can share a database.

Once this build has started on a database, every earlier build refuses to start on it, so there's no
rolling back. **An earlier build that's already running has to be stopped by hand.** Stop them all
before you upgrade, since one that's left goes on serving, and can sign wrong figures for good.

The admin is an instructor who also hands out accounts. Here Ann titrates, the admin signs the run
off, and Ann amends it:

    api() { token=$1 path=$2; shift 2; curl -s -H "Authorization: Bearer $token" "127.0.0.1:8080$path" "$@"; echo; }

    api $ADMIN_TOKEN /accounts --json '{"name": "Ann", "role": "analyst"}'
    ANN=$(api $ADMIN_TOKEN /accounts/2/token -X POST | cut -d'"' -f4)

    api $ANN /runs --json '{"start_ml": 30.15, "start_ph": 1.1, "setup": {"sample": "Flask 1",
      "analyte": "HCl", "titrant": "NaOH", "capacity_ml": 50, "sample_ml": 25, "titrant_molarity": 0.1}}'
    api $ANN /runs/1/readings --json '{"ml": 49.65, "ph": 1.9}'
    api $ANN /runs/1/readings --json '{"kind": "refill", "ml": 0.5}'
    api $ANN /runs/1/readings --json '{"ml": 5.45, "ph": 4.2}'
    api $ANN /runs/1/readings --json '{"ml": 5.55, "ph": 9.8}'

    api $ADMIN_TOKEN /runs/1/sign-off --json '{"version": 5}'
    api $ANN /runs/1/amendments --json '{"version": 6, "reason": "Misread the meniscus",
      "corrections": [{"type": "replace_reading", "number": 2, "reading": {"ml": 49.6, "ph": 1.9}}]}'
    api $ADMIN_TOKEN /results.csv

Each change to a run is answered with its version and its results so far, as the sign-off is here:

    {"id":1,"version":6,"results":{"delivered_ml":24.55,"endpoint":{"method":"ph_curve","ml":24.500,
      "from_reading":4,"to_reading":5},"analyte_molarity":0.098000}}

Next Ann titrates four replicates and a blank, which are runs 2 to 6, and the admin signs each off.
She makes a determination of three and the blank, and adds the fourth. The admin signs it at version
15, since its five runs are each at version 3:

    for ml in 25.30 24.50 24.55 24.60 0.55; do
      run=$(api $ANN /runs --json '{"start_ml": 0, "setup": {"sample": "Batch 7", "analyte": "HCl",
        "titrant": "NaOH", "capacity_ml": 50, "sample_ml": 25, "titrant_molarity": 0.1}}' | cut -d, -f1 | cut -d: -f2)
      api $ANN /runs/$run/readings --json '{"ml": '$ml', "colour_changed": true}'
      api $ADMIN_TOKEN /runs/$run/sign-off --json '{"version": 2}'
    done

    api $ANN /determinations --json '{"runs": [2, 3, 4], "blank": 6}'
    api $ANN /determinations/1/runs --json '{"run": 5}'
    api $ADMIN_TOKEN /determinations/1/sign-off --json '{"version": 15}'
    api $ADMIN_TOKEN /determinations.csv

The sign-off is answered with:

    {"id":1,"version":15,"results":{"used":[3,4,5],"mean_ml":24.550,"analyte_molarity":0.096000,
      "rsd_percent":0.21,"problem":null}}

The last three titres are within 0.10 mL, so 25.30 is left out. Their mean is 24.55 mL, and less the
blank that's 24.00 mL, which gives 0.1 × 24.00 / 25 = 0.096 mol/L. Their standard deviation of 0.05
mL is 0.21% of 24.00.

## Routes
| Route | Who | Takes |
|-|-|-|
| `GET /accounts` | The admin | Optional `limit` and `after`, as `GET /runs` does. It lists each account's `id`, `name` and `role`, in order of id |
| `POST /accounts` | The admin | `name`, and `role`: `analyst` or `instructor` |
| `POST /accounts/:id/token` | The admin | Nothing. The account's last token stops working. The admin's own is replaced only by changing ADMIN_TOKEN |
| `POST /runs` | Any account | `setup`, `start_ml` and an optional `start_ph` |
| `POST /runs/:id/readings` | Its analyst | A reading, and beside its fields an optional `version` |
| `POST /runs/:id/corrections` | Its analyst, until sign-off | `version`, `corrections` |
| `POST /runs/:id/sign-off` | An instructor, unless it's their run | `version` |
| `POST /runs/:id/amendments` | Its analyst or an instructor, after sign-off | `version`, `reason`, `corrections` |
| `GET /runs/:id` | Its analyst or an instructor | Nothing. It shows the run as signed, and under `amended` as amended |
| `GET /runs` | Instructors see all, analysts their own | Optional `analyst_id`, `signed_off`, `limit`, and `after` (the last page's `next`) |
| `GET /results.csv` | The same | Optional `from` and `through`, which are days in UTC |
| `POST /determinations` | Any account, from its own runs | `runs` (1 to 10 ids), and an optional `blank` (a run's id) and `tolerance_ml` (0 to 5, by default 0.10) |
| `POST /determinations/:id/runs` | Its analyst, until its first sign-off | `run` |
| `POST /determinations/:id/sign-off` | An instructor, unless it's their determination | `version` |
| `GET /determinations/:id` | Its analyst or an instructor | Nothing. It shows `analyst`, `tolerance_ml`, `version`, `results`, `sign_offs`, and the `id`, `version` and `titre_ml` of its `runs` and `blank` |
| `GET /determinations` | Instructors see all, analysts their own | As `GET /runs` does. `signed_off` means that a sign-off is current |
| `GET /determinations.csv` | The same | Optional `from` and `through`, which are days in UTC |
| `GET /healthz` | Anyone | Nothing. It doesn't ask the database, so it says ok even while that's down |

- **A setup** has the fields above, and optionally the equation's `analyte_moles` and
  `titrant_moles`, which are 1 and 2 for H2SO4 with NaOH. Both default to 1. It may also have
  an `endpoint_ph`, from -2 to 16 and to at most three places, which is shown only if it's there.
- **A reading** has `ml`, to at most two places, and optionally `ph`, `"colour_changed": true` and
  `"kind": "refill"`. Readings are numbered from 1, which has the kind `start`.
- **A correction** has a `type`: `replace_reading` or `insert_reading` (with `number` and
  `reading`), `remove_reading` (with `number`) or `replace_setup` (with `setup`). They're made in
  order.
- **A `replace_reading`** that leaves out `kind` keeps the kind of the reading that it replaces, and
  an amendment shows that kind. **A `ph` or a colour change that it leaves out is dropped,** so send
  those again. A new or inserted reading with no `kind` is an addition.
- **`version`** is the one that you last saw. If the run has changed since, you get 409 `stale`. A
  reading inside a correction takes none.
- **The endpoint** is the middle of the steepest step of pH against volume delivered (`ph_curve`),
  or where the curve has the setup's `endpoint_ph` (`set_ph`, below). If the curve gives none, it's
  the volume at the reading where the colour changed (`indicator`). With no `endpoint_ph`, a curve
  gives none if the colour changed at a greater volume delivered than its last point.
- **Readings can't always tell a jump from a wobble.** The steepest step counts, however slight, even
  against a colour change within the curve. So (0 mL, pH 3), (5, 3.5), (5.01, 3.56), (24, 5) and
  (25, 10) give 5.005 mL, even if the colour changed at 25.
- **The concentration** is in mol/L, in plain decimals. It's rounded to six places, or to four
  significant figures if it's below 0.001. A sign-off or an amendment keeps the figure that it was
  saved with, so an old dilute result may have only six places, and an old endpoint may be from a
  curve that ended before the colour change. An approval works them out afresh.
- **The sheet** has a row for each sign-off (`amendment` 0) and each amendment, with the figures as
  they then stood. `is_latest` marks a run's last row. A run is there, with all of its rows, if it
  was signed or amended on a day from `from` through `through`. The last column is `endpoint_ph`,
  which is empty where there's none.
- **A reviewer** is any instructor except the run's analyst. `reviewed`, in the sheet and on each of
  a run's amendments, is true for a sign-off or a reviewer's amendment, and false for the analyst's.
- **An approval** is a reviewer's amendment whose `corrections` is `[]`. It keeps the setup and
  readings as amended so far. From the analyst it gets 422 `no_corrections`.
- **Amendments** are open to the analyst while the run has fewer than 80, and to reviewers until it
  has 100. After that they get 422 `too_many_amendments`.
- **Refusals** are JSON. A reading that breaks a rule gets 422, with a `code` such as `goes_down`. A
  list or a sheet answers 400 to a query parameter that it doesn't take, and names it in `field`.

## Titrating to a set pH
Give the setup an `endpoint_ph` if the method names one, such as 8.2 for wine's acidity, or to
choose between a curve's two jumps. A correction or an amendment adds, changes or drops it by
replacing the setup. With it, the steepest step plays no part:
- **The curve** has the last pH at each volume, and two points are enough. A step leads from one
  point to the next, and may rise or fall. One whose two pHs are equal is passed over.
- **The step** is the one that comes nearest to `endpoint_ph`. One that includes it, even at an end,
  is as near as can be. A tie goes to the first.
- **The endpoint** is the volume delivered at which the straight line through that step has that pH,
  rounded to 0.01 mL, with a tie going to the even digit. `from_reading` and `to_reading` are the
  step's.
- **If that volume is outside the step,** as when a titration stops short of the pH, the curve gives
  no endpoint, since an endpoint has to lie between its readings. Then the colour change decides,
  and without one there's no endpoint.

With `"endpoint_ph": 8.2`, the first run above has this endpoint, and 0.098080 mol/L:

    {"method":"set_ph","ml":24.520,"from_reading":4,"to_reading":5}

## Determinations
- **Its runs** may be open or signed off, and may be in other determinations too. Their setups have
  to match in everything but `sample` and `capacity_ml`, and the blank's in `titrant` and
  `titrant_molarity`. So the replicates have the same `endpoint_ph`, or all have none, and the blank
  needn't. The 422s are `duplicate_run`, `too_many_replicates` and `setups_differ`.
- **Its `version`** is the sum of its runs' versions, with the blank's.
- **Its results** follow its runs, as corrected or amended so far. A titre is a run's endpoint
  volume, which for a signed run is the one saved with its latest entry. Each figure is rounded
  once, and a tie goes to the even digit.
  - `used` is the largest group of two or more runs whose titres differ by at most the tolerance. A
    tie goes to the smaller difference, and then to the lower titres. A run with no endpoint is left
    out.
  - `mean_ml` is their mean, to three places. The net titre is the exact mean less any blank's
    titre.
  - `analyte_molarity` comes from the net titre, and is rounded as a run's is.
  - `rsd_percent` is their sample standard deviation, as a percentage of the net titre, to two
    places.
  - If there's no answer those four are null, and `problem` is the first that applies of
    `setups_differ`, `not_concordant`, `no_blank_endpoint` and `no_net_titre`.
- **To be signed,** every run has to be signed off with its latest entry reviewed, even the blank or
  an unused one. The refusals, in order, are 409 `signed_off` (if a sign-off is current), 409
  `stale`, 409 `unreviewed`, and 422 with the problem as its code.
- **A sign-off** keeps its signer, time and results, the setup of the first of its `runs` that's
  used, and each run's version and titre. One from an earlier build has the first run's setup, even
  if that's unused. Once any of those runs is amended, its `is_current` is false, and the
  determination can be signed again.
- **The list** shows the first run's `sample`, whether or not that's used.
- **The sheet** has a row for each sign-off, with its setup's `sample`, and spaces between the ids in
  `runs` and `used`. A determination is there, with all of its rows, if it was signed on a day from
  `from` through `through`.

## Retries
| A retry of | Within a day, with the same `Idempotency-Key` header | Later, or with no key |
|-|-|-|
| A reading with `version`, a correction, either kind of sign-off or an amendment | Safe. It gets the first reply | Safe for ever. If the first was saved, it gets 409 `stale` or `signed_off` |
| A run that's added to a determination | Safe. It gets the first reply | Safe for ever. If the first was saved, it gets 422 `duplicate_run` or 409 `signed_off` |
| A reading without `version` | Safe. It gets the first reply | **Not safe.** It may be recorded again |
| A new run, determination or account | Safe. It gets the first reply | **Not safe.** It adds another |

Resend the request unchanged. After a 409, look at the run to see whether the first was saved,
before you send it with a newer version. A request for a token ignores the key, so each retry makes
a new token and ends the last.

## What's proved
**Readings and results**
- No titration, amended or not, has a reading over its capacity or one that goes down within a
  segment. Readings that follow those rules are accepted, if they begin with their only start, have
  at most one colour change, on an addition, and number at most 1,000.
- The volume delivered equals the sum of the reading differences within each segment.
- The pH curve has a point for each volume at which a pH was read, and it's the last pH there.
- With no `endpoint_ph`, if the curve has three or more points, isn't flat and doesn't end before the
  colour change, the endpoint is the middle of its first steepest step, however slight that is. With
  an `endpoint_ph`, it's as "Titrating to a set pH" describes.
- With no `endpoint_ph`, a colour change at a greater volume than every pH is always the endpoint.
- Only if the curve gives no endpoint is it the volume at the colour change. With no colour change
  either, there's none.
- A `set_ph` endpoint is within 0.005 mL of where its step's line has the setup's pH. A curve that
  rises or falls to that pH always gives one, in a step that includes it.
- An endpoint lies between the volumes delivered at two readings of its run, or at one of them.
- There's a concentration exactly when there's an endpoint. It's the nearest one that balances the
  moles there, to six places, or to four significant figures below 0.001 mol/L. A tie goes to the
  even digit.
- That concentration is within 0.05% of the exact one for the endpoint as it's shown, and is zero
  only if that endpoint is. A `set_ph` endpoint is rounded first, which can move a titre of under
  10 mL by more than 0.05%.
- Those rules allow just one answer for each titration, and none of its figures is negative.

**Each change**
- A reading is accepted exactly when its analyst adds it to an open run, any version that it names
  is the current one, and the rules above still hold. It goes at the end.
- Corrections are made in order. Each changes only the setup or the reading that it names, and
  leaves the other readings as they were, in their order. They're accepted exactly when the analyst
  makes them to an open run at its current version, each number is in range, and the end result
  follows the rules above.
- A replacement that names no kind, in a correction or an amendment, takes the kind of the reading
  that's there once the earlier corrections are made, and nothing else from it.
- A sign-off succeeds exactly when it's by an instructor other than the analyst, of an open run, at
  the version that they name. It keeps the results of the readings that it signs.
- An amendment keeps its author, time, reason and corrections, with their kinds filled in. It's
  accepted exactly when the analyst or an instructor adds it to a signed-off run at its current
  version, there are fewer than 100 (80 for the analyst), and its corrections would be accepted for
  the run as amended so far. Only a reviewer's may have none.
- A change that's refused leaves the run as it was.

**Every change to an existing run, including any that's added later**
- Starting a run never writes over one that's already there.
- A change raises the run's version by one, so a version that a reading has used is never current
  again.
- While it's open, only its analyst changes its setup or readings. Once it's signed off, those and
  the sign-off stay the same. Amendments, by its analyst or an instructor, are only ever added.
- A new sign-off or amendment counts as reviewed exactly when it's from a reviewer.
- No amendment is added past the 100th, and only a reviewer adds one past the 80th.
- A new amendment's setup and results are those of the signed run, with it and each earlier
  amendment made.
- The results kept with a sign-off or an amendment follow the rules above, and no later change makes
  them wrong. The run as amended can always be worked out again, and the latest results are its own.

**Determinations**
- The used titres are within the tolerance, and no larger group is, however it's picked. Ties, the
  mean, the concentration, the relative standard deviation and the problem are as described above.
- A determination's concentration is within 0.05% of the exact one for its titres as they're shown,
  and is above zero.
- Up to ten runs and a blank make one exactly when they're the caller's, are all different and have
  matching setups. A run is added exactly when its analyst adds it before any sign-off, and the runs
  still meet those conditions.
- A sign-off succeeds exactly when it's by another instructor, at the current version, which isn't
  signed yet, with every run reviewed and no problem. Which refusal comes first is only tested.
- Every change to an existing one, including any that's added later, only adds runs or sign-offs.
  Only its analyst adds a run, and only before its first sign-off. A new sign-off is in the name of
  the other instructor who made it, needs every run to be reviewed, and keeps their versions and
  titres, the figures that follow from them, and the setup of the first that's used.
- Its version stays the same only while none of its runs changes and none is added, given that each
  change to a run raises that run's version. So a signer who names it has seen just those runs, and
  a sign-off is current only while they're unchanged.

These proofs take each run's version, setup, titre and review as given. Reading those from the
database is only tested, and so is `is_current` in the list and the sheet.

**Where the proofs stop.** They're about a run or a determination in memory, and about turning a run
into rows and back, which loses nothing. They trust sign-in to say who is calling, each handler to
pass on what was sent, and the saving and loading code and Postgres to give back just what a change
left. Who can see what, and that replies and sheets show the proved figures, are only tested. A
change that the proofs accept is still refused if its request is too large, its text has a NUL or
it's over a daily limit. No proof rules out a panic.

A sign-off's or an amendment's results are shown as they were saved, so the proofs cover only those
that this build saved. An earlier build's dilute result may be off by more than 0.05%, and its
endpoint may be from a curve that ended before the colour change. The rule for accepting an
amendment is proved for old runs too, as long as each stored amendment's corrections were valid when
it was added.

## What's checked as it runs
A run's readings are checked again whenever they're loaded or saved. The database refuses to update
or delete what was signed off, or to add a reading to a signed run or a run to a signed
determination. It also refuses a determination that has someone else's run or the same run twice,
and a stored token for the admin.

## What's only tested
- **The handlers, the tables, the JSON and the sheet's figures** are compared with a run in memory,
  over generated readings, corrections, amendments, approvals and restarts. The sheet's other
  columns, and the lists of runs and accounts, have examples.
- **A determination's handlers, tables, list and sheet** are compared with one in memory, over
  generated corrections, amendments and reviews of its runs. The built server's results are compared
  with exact fractions. The sheet's days and the daily limit have examples.
- **That nothing done to a determination changes a run.** Its code also has no way to write a run's
  rows, by the limits in package.stet.
- **Writing a concentration and reading it back,** including those saved with six places, over
  generated figures.
- **That runs, amendments and determinations from before `endpoint_ph` are shown as they were,** by
  an example. So are an earlier build's endpoint from a curve that stopped early, its sign-off with
  an unused run's setup, and its amendment that made a refill an addition.
- **That an earlier build doesn't start,** by running its list of migrations on new and upgraded
  databases.
- **That the sheet and a run show `reviewed` for the right rows,** over generated analysts and
  authors.
- **Which runs a sheet has for its days,** over generated times of signing and amending.
- **That every list and sheet refuses a query parameter that it doesn't take,** over generated names.
- **Sign-in and privacy.** Every route is tried as another analyst, and so is every kind of
  correction. An analyst's lists, sheets and refusals are compared byte for byte between two labs
  that differ only in someone else's readings, or in how far that run has got, or in whether their
  determination is signed. How long a reply takes isn't compared.
- **That only an account's newest token works,** over generated replacements and changes of
  ADMIN_TOKEN.
- **Retries** of each change to a run or a determination, after crashes and lost replies, at the
  same moment, and after later changes. Readings that name a version are also resent days later, in
  generated orders.
- **Races** between readings, sign-offs and amendments, and readings sent to two copies of the
  server at once. Also between a determination's sign-offs, added runs and amendments to its runs.
- **That no request gets a 500,** by a search of generated requests, and that a run with 1,000
  readings and 100 large amendments fits. So does a determination of eleven runs of 1,000
  readings, with 1,101 sign-offs.
