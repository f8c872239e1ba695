# Titration Burette Run Log

This is an HTTP service that keeps a lab's titrations in Postgres. An analyst, who is a student or a
chemist, enters a run's burette readings and refills, with the pH or the indicator's colour change.
The service works out the volume delivered, the endpoint and the analyte's concentration. An
instructor signs the run off, and after that it can only be corrected by an amendment. A
determination combines replicate runs and a blank into the one figure that's reported, and is signed
off too. Signed results download as CSV sheets.

The arithmetic, and the rules for who may change what, are [proved](#whats-proved). The HTTP
handlers, the database and privacy are [only tested](#whats-only-tested).

## Trying it
You need Stet, Postgres 14 or later and curl 7.82 or later. Paste this into a shell in the project's
folder. It starts the server on a new, throwaway database and waits for it. Then the admin makes an
account for Ann, she titrates, the admin signs the run off, and she amends it.

```sh
export ADMIN_TOKEN=$(openssl rand -hex 16)
stet build < /dev/null
DATA=$(mktemp -d) kit/bin/with-database tmp/main < /dev/null > server.log 2>&1 &
SERVER=$!
curl -s -o /dev/null --retry 60 --retry-delay 1 --retry-connrefused 127.0.0.1:8080/healthz

api() { token=$1 route=$2; shift 2; curl -s -H "Authorization: Bearer $token" "127.0.0.1:8080$route" "$@"; echo; }

api $ADMIN_TOKEN /accounts --json '{"name": "Ann", "role": "analyst"}'
ANN=$(api $ADMIN_TOKEN /accounts/2/token -X POST | cut -d'"' -f4)

api $ANN /runs --json '{"start_ml": 30.15, "start_ph": 1.1, "setup": {"sample": "Flask 1",
  "analyte": "HCl", "titrant": "NaOH", "capacity_ml": 50, "sample_ml": 25, "titrant_molarity": 0.1}}'
api $ANN /runs/1/readings --json '{"ml": 49.65, "ph": 1.9}'
api $ANN /runs/1/readings --json '{"kind": "refill", "ml": 0.5}'
api $ANN /runs/1/readings --json '{"ml": 5.45, "ph": 4.2}'
api $ANN /runs/1/readings --json '{"ml": 5.55, "ph": 9.8}'

api $ADMIN_TOKEN /runs/1/sign-off --json '{"version": 5}'
api $ANN /runs/1/amendments --json '{"version": 6, "reason": "Misread the meniscus",
  "corrections": [{"type": "replace_reading", "number": 2, "reading": {"ml": 49.6, "ph": 1.9}}]}'
api $ADMIN_TOKEN /results.csv
```

Each change is answered with the run's version and its results so far. The sign-off shows that 24.55
mL was delivered, the endpoint is at 24.500 mL, and the acid is 0.098 mol/L:

```json
{"id":1,"version":6,"results":{"delivered_ml":24.55,"endpoint":{"method":"ph_curve","ml":24.500,
  "from_reading":4,"to_reading":5},"analyte_molarity":0.098000}}
```

Next Ann titrates four replicates and a blank, which are runs 2 to 6, and the admin signs each off.
She makes a determination of three and the blank, and adds the fourth. The admin signs it at version
15, since its five runs are each at version 3. The last line stops the server.

```sh
for ml in 25.30 24.50 24.55 24.60 0.55; do
  run=$(api $ANN /runs --json '{"start_ml": 0, "setup": {"sample": "Batch 7", "analyte": "HCl",
    "titrant": "NaOH", "capacity_ml": 50, "sample_ml": 25, "titrant_molarity": 0.1}}' | cut -d, -f1 | cut -d: -f2)
  api $ANN /runs/$run/readings --json '{"ml": '$ml', "colour_changed": true}'
  api $ADMIN_TOKEN /runs/$run/sign-off --json '{"version": 2}'
done

api $ANN /determinations --json '{"runs": [2, 3, 4], "blank": 6}'
api $ANN /determinations/1/runs --json '{"run": 5}'
api $ADMIN_TOKEN /determinations/1/sign-off --json '{"version": 15}'
api $ADMIN_TOKEN /determinations.csv
kill $SERVER
```

The last three titres are within 0.10 mL, so 25.30 is left out. Their mean is 24.55 mL, and less the
blank that's 24.00 mL, which gives 0.1 × 24.00 / 25 = 0.096 mol/L. Their standard deviation of 0.05
mL is 0.21% of 24.00.

For real use, build it with `stet release`. Set DATABASE_URL and ADMIN_TOKEN, and if need be HOST,
PORT and HOSTS, which lists the names that it answers to. It creates its own tables, and several
copies can share a database.

## Runs
### Recording one
A run starts with a setup and the burette's first reading. The setup has the fields in the example,
and may have the equation's `analyte_moles` and `titrant_moles`. Both default to 1, and they're 1
and 2 for H2SO4 with NaOH.

Each later reading has `ml`, to at most two places. It may also have a `ph`,
`"colour_changed": true` or `"kind": "refill"`, and with no `kind` it's an addition. Readings are
numbered from 1, and the first has the kind `start`. One that breaks a rule gets 422, with JSON that
has a `code` such as `goes_down`.

Every change raises the run's `version`. A request names the version that its sender last saw, and
gets 409 `stale` if the run has changed since. Only a new reading may leave it out.

### The endpoint
The pH curve has the last pH that was read at each volume delivered, and a step leads from one of
its points to the next. The endpoint's `method` says how it was found:

- **`ph_curve`** is the middle of the steepest step. It takes a curve of three or more points that
  isn't flat, and that goes as far as any colour change.
- **`set_ph`** takes its place if the setup has an `endpoint_ph`, such as 8.2 for wine's acidity, or
  one that chooses between a curve's two jumps.
- **`indicator`** is the volume at the reading where the colour changed. It's used if the curve
  gives no endpoint. With no colour change either, the run has none.

For a set pH, two points are enough. Of the steps that rise or fall, the first of those that come
nearest to the pH is used, and one that includes it, even at an end, is as near as can be. The
endpoint is where the straight line through that step has that pH, rounded to 0.01 mL, with a tie
going to the even digit. If that's outside the step, as when a titration stops short, the curve gives
no endpoint. With `"endpoint_ph": 8.2`, Ann's first run would have been signed at 24.520 mL, between
readings 4 and 5. A setup shows its `endpoint_ph` only if it has one.

The concentration follows from the endpoint, and is in mol/L, in plain decimals. It's rounded to six
places, or to four significant figures if it's below 0.001.

### Correcting, signing and amending
Until a run is signed off, its analyst can correct it. A request has a list of corrections, which
are made in order, and each has one of these types:

| `type` | Its other fields |
|-|-|
| `replace_reading` or `insert_reading` | `number`, and a `reading` with no `version` |
| `remove_reading` | `number` |
| `replace_setup` | `setup`, which is also how to add, change or drop an `endpoint_ph` |

A replacement that leaves out `kind` keeps the kind of the reading that it replaces, and an
amendment shows that kind. **A `ph` or a colour change that it leaves out is dropped,** so send
those again.

A reviewer, who is any instructor except the run's analyst, signs the run off. From then on it stays
as it was signed, and corrections are added as amendments, each with a reason. A sign-off or an
amendment keeps the figures that it was saved with. It's `reviewed` if a reviewer entered it.

A reviewer approves a run as amended so far with an amendment whose `corrections` is `[]`. From the
analyst, that gets 422 `no_corrections`. The analyst may amend a run while it has fewer than 80
amendments, and reviewers may until it has 100. After that they get 422 `too_many_amendments`.

## Determinations
A determination has up to ten of one analyst's runs, and perhaps a blank. They may be open or signed
off. The replicates' setups have to match in everything but `sample` and `capacity_ml`, and the
blank's only in `titrant` and `titrant_molarity`. Runs that don't fit get 422 `duplicate_run`,
`too_many_replicates` or `setups_differ`.

Its results follow its runs, as corrected or amended so far. A titre is a run's endpoint volume,
which for a signed run is the one saved with its latest entry. Each figure is rounded once, and a
tie goes to the even digit.

- `used` is the largest group of two or more runs whose titres differ by at most the tolerance. A
  tie goes to the smaller difference, and then to the lower titres. A run with no endpoint is left
  out.
- `mean_ml` is their mean, to three places. The net titre is the exact mean less any blank's titre.
- `analyte_molarity` comes from the net titre, and is rounded as a run's is.
- `rsd_percent` is their sample standard deviation, as a percentage of the net titre, to two places.
- If there's no answer those four are null, and `problem` is the first that applies of
  `setups_differ`, `not_concordant`, `no_blank_endpoint` and `no_net_titre`.

Its `version` is the sum of its runs' versions, with the blank's. Before it's signed, every run has
to be signed off with its latest entry reviewed, even the blank or an unused one. The refusals, in
order, are 409 `signed_off` if a sign-off is current, 409 `stale`, 409 `unreviewed`, and 422 with
the problem as its code.

A sign-off keeps its signer, time and results, each run's version and titre, and the setup of the
first run that's used. Once any of its runs is amended, its `is_current` is false, and the
determination can be signed again.

## Lists and sheets
The lists come a page at a time. A determination is listed with its first run's `sample`, whether or
not that's used, and is `signed_off` while a sign-off is current.

The runs' sheet has a row for each sign-off, as `amendment` 0, and for each amendment, with the
figures as they then stood. `is_latest` marks a run's last row. The last column is `endpoint_ph`,
which is empty where there's none. The determinations' sheet has a row for each sign-off, with its
setup's `sample`, and with spaces between the ids in `runs` and `used`.

A sheet can be limited to the days in UTC from `from` through `through`. It then has all the rows of
whatever was signed or amended on one of those days. A list or a sheet answers 400 to a query
parameter that it doesn't take, and names it in `field`.

## Routes
The admin is an instructor who also hands out accounts, and whose token is ADMIN_TOKEN.

| Route | Who | Takes |
|-|-|-|
| `GET /accounts` | The admin | Optional `limit` and `after`, as `GET /runs` does. It lists each account's `id`, `name` and `role`, in order of id |
| `POST /accounts` | The admin | `name`, and `role`: `analyst` or `instructor` |
| `POST /accounts/:id/token` | The admin | Nothing. The account's last token stops working. The admin's own is replaced only by changing ADMIN_TOKEN |
| `POST /runs` | Any account | `setup`, `start_ml` and an optional `start_ph` |
| `POST /runs/:id/readings` | Its analyst | A reading, and beside its fields an optional `version` |
| `POST /runs/:id/corrections` | Its analyst, until sign-off | `version`, `corrections` |
| `POST /runs/:id/sign-off` | An instructor, unless it's their run | `version` |
| `POST /runs/:id/amendments` | Its analyst or an instructor, after sign-off | `version`, `reason`, `corrections` |
| `GET /runs/:id` | Its analyst or an instructor | Nothing. It shows the run as signed, and under `amended` as amended |
| `GET /runs` | Instructors see all, analysts their own | Optional `analyst_id`, `signed_off`, `limit`, and `after` (the last page's `next`) |
| `GET /results.csv` | The same | Optional `from` and `through`, which are days in UTC |
| `POST /determinations` | Any account, from its own runs | `runs` (1 to 10 ids), and an optional `blank` (a run's id) and `tolerance_ml` (0 to 5, by default 0.10) |
| `POST /determinations/:id/runs` | Its analyst, until its first sign-off | `run` |
| `POST /determinations/:id/sign-off` | An instructor, unless it's their determination | `version` |
| `GET /determinations/:id` | Its analyst or an instructor | Nothing. It shows `analyst`, `tolerance_ml`, `version`, `results`, `sign_offs`, and the `id`, `version` and `titre_ml` of its `runs` and `blank` |
| `GET /determinations` | Instructors see all, analysts their own | As `GET /runs` does. `signed_off` means that a sign-off is current |
| `GET /determinations.csv` | The same | Optional `from` and `through`, which are days in UTC |
| `GET /healthz` | Anyone | Nothing. It doesn't ask the database, so it says ok even while that's down |

## Retries
A change whose reply was lost can be sent again, and an `Idempotency-Key` header makes that safe.

| A retry of | Within a day, with the same `Idempotency-Key` header | Later, or with no key |
|-|-|-|
| A reading with `version`, a correction, either kind of sign-off or an amendment | Safe. It gets the first reply | Safe for ever. If the first was saved, it gets 409 `stale` or `signed_off` |
| A run that's added to a determination | Safe. It gets the first reply | Safe for ever. If the first was saved, it gets 422 `duplicate_run` or 409 `signed_off` |
| A reading without `version` | Safe. It gets the first reply | **Not safe.** It may be recorded again |
| A new run, determination or account | Safe. It gets the first reply | **Not safe.** It adds another |

Resend the request unchanged. After a 409, look at the run to see whether the first was saved,
before you send it with a newer version. A request for a token ignores the key, so each retry makes
a new token and ends the last.

## Limits to know of
- The steepest step counts however slight it is, so a wobble can beat a real jump. The points (0 mL,
  pH 3), (5, 3.5), (5.01, 3.56), (24, 5) and (25, 10) give 5.005 mL, even if the colour changed at
  25 mL.
- A sheet puts a `'` before a name such as `007`, `3-4` or `=1+1`, so that a spreadsheet won't
  change it or run it. A program that reads the sheet has to take that off. JSON has names as they
  were sent.
- Accounts may share a name, and the sheets give only names, so a reader can't tell those apart.
- Any of the analyst's runs with the same titrant and molarity can be a blank, even another
  analyte's, so check the blank's id.
- A run may be in two determinations that are both current, and their figures may differ.

NOTES.md has the limits on sizes and counts.

## Upgrading
The server migrates its database as it starts. Once that has run the migration
`refuse_earlier_builds`, the builds from before that migration refuse to start on it, so there's no
rolling back to them. **Stop any that's running before you upgrade,** since it would go on serving,
and could sign wrong figures for good.

An open run's results are worked out each time, so an upgrade can change them and leave its version
as it was. What was signed or amended is shown as it was saved, and the proofs don't cover what those
earlier builds saved:

- A dilute result may have only six places, and be off by more than 0.05%.
- An endpoint may be from a curve that ended before the colour change.
- A determination's sign-off may have its first run's setup, even if that run wasn't used.

An approval works a run's figures out afresh. The rule for accepting an amendment is proved for old
runs too, as long as each stored amendment's corrections were valid when it was added. That old rows
are shown as they were, and that the earlier builds don't start, are only tested, with examples of
their rows and their lists of migrations.

## What's proved
The compiler proves these for every input, within the bounds that end this part.

**Readings and results**
- No titration, amended or not, has a reading over its capacity or one that goes down within a
  segment. Readings that follow those rules are accepted, if they begin with their only start, have
  at most one colour change, on an addition, and number at most 1,000.
- The volume delivered equals the sum of the reading differences within each segment.
- The pH curve has a point for each volume at which a pH was read, and it's the last pH there.
- With no `endpoint_ph`, if the curve has three or more points, isn't flat and doesn't end before the
  colour change, the endpoint is the middle of its first steepest step, however slight that is. With
  an `endpoint_ph`, it's as "The endpoint" describes.
- With no `endpoint_ph`, a colour change at a greater volume than every pH is always the endpoint.
- Only if the curve gives no endpoint is it the volume at the colour change. With no colour change
  either, there's none.
- A `set_ph` endpoint is within 0.005 mL of where its step's line has the setup's pH. A curve that
  rises or falls to that pH always gives one, in a step that includes it.
- An endpoint lies between the volumes delivered at two readings of its run, or at one of them.
- There's a concentration exactly when there's an endpoint. It's the nearest one that balances the
  moles there, to six places, or to four significant figures below 0.001 mol/L. A tie goes to the
  even digit.
- That concentration is within 0.05% of the exact one for the endpoint as it's shown, and is zero
  only if that endpoint is. A `set_ph` endpoint is rounded first, which can move a titre of under
  10 mL by more than 0.05%.
- Those rules allow just one answer for each titration, and none of its figures is negative.

**Each change**
- A reading is accepted exactly when its analyst adds it to an open run, any version that it names
  is the current one, and the rules above still hold. It goes at the end.
- Corrections are made in order. Each changes only the setup or the reading that it names, and
  leaves the other readings as they were, in their order. They're accepted exactly when the analyst
  makes them to an open run at its current version, each number is in range, and the end result
  follows the rules above.
- A replacement that names no kind, in a correction or an amendment, takes the kind of the reading
  that's there once the earlier corrections are made, and nothing else from it.
- A sign-off succeeds exactly when it's by an instructor other than the analyst, of an open run, at
  the version that they name. It keeps the results of the readings that it signs.
- An amendment keeps its author, time, reason and corrections, with their kinds filled in. It's
  accepted exactly when the analyst or an instructor adds it to a signed-off run at its current
  version, there are fewer than 100 (80 for the analyst), and its corrections would be accepted for
  the run as amended so far. Only a reviewer's may have none.
- A change that's refused leaves the run as it was.

**Every change to an existing run, including any that's added later**
- Starting a run never writes over one that's already there.
- A change raises the run's version by one, so a version that a reading has used is never current
  again.
- While it's open, only its analyst changes its setup or readings. Once it's signed off, those and
  the sign-off stay the same. Amendments, by its analyst or an instructor, are only ever added.
- A new sign-off or amendment counts as reviewed exactly when it's from a reviewer.
- No amendment is added past the 100th, and only a reviewer adds one past the 80th.
- A new amendment's setup and results are those of the signed run, with it and each earlier
  amendment made.
- The results kept with a sign-off or an amendment follow the rules above, and no later change makes
  them wrong. The run as amended can always be worked out again, and the latest results are its own.

**Determinations**
- The used titres are within the tolerance, and no larger group is, however it's picked. Ties, the
  mean, the concentration, the relative standard deviation and the problem are as described above.
- A determination's concentration is within 0.05% of the exact one for its titres as they're shown,
  and is above zero.
- Up to ten runs and a blank make one exactly when they're the caller's, are all different and have
  matching setups. A run is added exactly when its analyst adds it before any sign-off, and the runs
  still meet those conditions.
- A sign-off succeeds exactly when it's by another instructor, at the current version, which isn't
  signed yet, with every run reviewed and no problem. Which refusal comes first is only tested.
- Every change to an existing one, including any that's added later, only adds runs or sign-offs.
  Only its analyst adds a run, and only before its first sign-off. A new sign-off is in the name of
  the other instructor who made it, needs every run to be reviewed, and keeps their versions and
  titres, the figures that follow from them, and the setup of the first that's used.
- Its version stays the same only while none of its runs changes and none is added, given that each
  change to a run raises that run's version. So a signer who names it has seen just those runs, and
  a sign-off is current only while they're unchanged.

These proofs take each run's version, setup, titre and review as given. Reading those from the
database is only tested, and so is `is_current` in the list and the sheet.

**Where the proofs stop.** They're about a run or a determination in memory, and about turning a run
into rows and back, which loses nothing. They trust sign-in to say who is calling, each handler to
pass on what was sent, and the saving and loading code and Postgres to give back just what a change
left. Who can see what, and that replies and sheets show the proved figures, are only tested. A
change that the proofs accept is still refused if its request is too large, its text has a NUL or
it's over a daily limit. No proof rules out a panic.

## What's checked as it runs
A run's readings are checked again whenever they're loaded or saved. The database refuses to update
or delete what was signed off, or to add a reading to a signed run or a run to a signed
determination. It also refuses a determination that has someone else's run or the same run twice,
and a stored token for the admin.

## What's only tested
- **A run's handlers, tables, JSON and sheet figures** are compared with a run in memory, over
  generated readings, corrections, amendments, approvals and restarts. The sheet's other columns,
  and the lists of runs and accounts, have examples.
- **A determination's handlers, tables, list and sheet** are compared with one in memory, over
  generated corrections, amendments and reviews of its runs. The built server's results are compared
  with exact fractions. The sheet's days and the daily limits have examples.
- **Runs are left alone by determinations.** An example checks that, and the limits in package.stet
  give a determination's code no way to write a run's rows.
- **Concentrations** are written and read back, over generated figures.
- **The sheets and lists** are checked for which rows are `reviewed`, which runs fall on a sheet's
  days and which query parameters are refused, over generated authors, times and names. The `'`
  before a name has examples.
- **Sign-in and privacy** are checked by trying every route, and every kind of correction, as
  another analyst. An analyst's lists, sheets and refusals are compared byte for byte between two
  labs that differ only in someone else's readings, or in how far that run has got, or in whether
  their determination is signed. How long a reply takes isn't compared.
- **Tokens** are replaced in generated orders, as is ADMIN_TOKEN, and only the newest may work.
- **Retries** of each change to a run or a determination are sent after crashes and lost replies, at
  the same moment, and after later changes. Readings that name a version are also resent days later,
  in generated orders.
- **Races** are run between readings, sign-offs and amendments, and between a determination's
  sign-offs, added runs and amendments to its runs. Some go to two copies of the server at once.
- **Generated requests** are searched for one that gets a 500.
- **The largest records** go through the built server. One is a run with 1,000 readings and 100
  large amendments, and the other is a determination of eleven runs of 1,000 readings, with 1,101
  sign-offs.
