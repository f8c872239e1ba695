# Titration Burette Run Log

An HTTP service that records titrations in Postgres. Analysts (students or chemists) enter burette
readings, refills, and pH or a colour change. It works out the volume delivered, the endpoint and
the analyte's concentration. Instructors sign runs off, later corrections are kept as amendments,
and the results download as a CSV sheet.

## Running it
It needs Postgres 14 or later to be installed.

    export ADMIN_TOKEN=$(openssl rand -hex 16)
    stet build
    kit/bin/with-database tmp/main &

That serves http://127.0.0.1:8080 from a development database. For real use, build it with
`stet release`, and set DATABASE_URL, ADMIN_TOKEN and, if need be, HOST, PORT and HOSTS (the names
that it answers to). It creates its own tables, and several copies can share a database.

The admin is an instructor who also hands out accounts. Here Ann titrates, the admin signs the run
off, and Ann amends it:

    api() { token=$1 path=$2; shift 2; curl -s -H "Authorization: Bearer $token" "127.0.0.1:8080$path" "$@"; echo; }

    api $ADMIN_TOKEN /accounts --json '{"name": "Ann", "role": "analyst"}'
    ANN=$(api $ADMIN_TOKEN /accounts/2/token -X POST | cut -d'"' -f4)

    api $ANN /runs --json '{"start_ml": 30.15, "start_ph": 1.1, "setup": {"sample": "Flask 1",
      "analyte": "HCl", "titrant": "NaOH", "capacity_ml": 50, "sample_ml": 25, "titrant_molarity": 0.1}}'
    api $ANN /runs/1/readings --json '{"ml": 49.65, "ph": 1.9}'
    api $ANN /runs/1/readings --json '{"kind": "refill", "ml": 0.5}'
    api $ANN /runs/1/readings --json '{"ml": 5.45, "ph": 4.2}'
    api $ANN /runs/1/readings --json '{"ml": 5.55, "ph": 9.8}'

    api $ADMIN_TOKEN /runs/1/sign-off --json '{"version": 5}'
    api $ANN /runs/1/amendments --json '{"version": 6, "reason": "Misread the meniscus",
      "corrections": [{"type": "replace_reading", "number": 2, "reading": {"ml": 49.6, "ph": 1.9}}]}'
    api $ADMIN_TOKEN /results.csv

Each change to a run is answered with its version and its results so far, as the sign-off is here:

    {"id":1,"version":6,"results":{"delivered_ml":24.55,"endpoint":{"method":"ph_curve","ml":24.500,
      "from_reading":4,"to_reading":5},"analyte_molarity":0.098000}}

## Routes
| Route | Who | Takes |
|-|-|-|
| `POST /accounts` | The admin | `name`, and `role`: `analyst` or `instructor` |
| `POST /accounts/:id/token` | The admin | Nothing. The account's last token stops working |
| `POST /runs` | Any account | `setup`, `start_ml` and an optional `start_ph` |
| `POST /runs/:id/readings` | Its analyst | A reading |
| `POST /runs/:id/corrections` | Its analyst, until sign-off | `version`, `corrections` |
| `POST /runs/:id/sign-off` | An instructor, unless it's their run | `version` |
| `POST /runs/:id/amendments` | Its analyst or an instructor, after sign-off | `version`, `reason`, `corrections` |
| `GET /runs/:id` | Its analyst or an instructor | Nothing. It shows the run as signed, and under `amended` as amended |
| `GET /runs` | Instructors see all, analysts their own | Optional `analyst_id`, `signed_off`, `limit`, and `after` (the last page's `next`) |
| `GET /results.csv` | The same | Optional `from` and `through`, the days of signing in UTC |
| `GET /healthz` | Anyone | Nothing |

- **A setup** has the fields above, and optionally the equation's `analyte_moles` and
  `titrant_moles`, which are 1 and 2 for H2SO4 with NaOH. Both default to 1.
- **A reading** has `ml`, to at most two places, and optionally `ph`, `"colour_changed": true` and
  `"kind": "refill"`. Readings are numbered from 1, which has the kind `start`.
- **A correction** has a `type`: `replace_reading` or `insert_reading` (with `number` and `reading`),
  `remove_reading` (with `number`) or `replace_setup` (with `setup`). They're made in order.
- **`version`** is the one that you last saw. If the run has changed since, you get 409 `stale`.
- **The endpoint** is the middle of the steepest step of pH against volume delivered. Without a pH
  curve, it's the volume at the reading where the colour changed. The concentration is in mol/L.
- **The sheet** has a row for each sign-off (`amendment` 0) and each amendment, with the figures as
  they then stood. `is_latest` marks a run's last row.
- **Refusals** are JSON. A reading that breaks a rule gets 422, with a `code` such as `goes_down`.
- **Retries** are safe if a change is sent with an `Idempotency-Key` header.

## What's proved
- The volume delivered that's worked out for a run equals the sum of the reading differences within
  each segment.
- No titration, amended or not, has a reading over its capacity or one that goes down within a
  segment. Readings that follow those rules are accepted, if they begin with their only start, have
  at most one colour change, on an addition, and number at most 1,000.
- An endpoint lies between the volumes delivered at two readings of its run. No step of the pH curve
  is steeper than the one that's picked, and a run with a colour change always has an endpoint. That
  the curve has every point that it should, and gives that step's middle as the endpoint, is only
  tested.
- The concentration is the nearest one, to six places, that balances the moles at the endpoint.
- For every change to an existing run: only its analyst changes its setup or readings; once it's
  signed off, those and the sign-off stay the same; and amendments are only ever added.
- A sign-off succeeds exactly when it's by an instructor other than the analyst, of an open run, at
  the version that they name. It keeps the results of the readings that it signs.

Those proofs are about a run in memory, and trust sign-in to say who is calling.

**Checked as it runs:** a run's readings are checked again whenever they're loaded or saved, and the
database refuses to update or delete what was signed off, or to add a reading to it.

**Only tested:** sign-in and who sees which runs, saving and loading, what each correction does and
the results kept with an amendment, the JSON and the sheet, races, and retries after a crash.
