// The routes for runs.
import json { Json }
import sql { Row }
import server/db { Tx }
import server/http { Created, SignedIn }
import server/row
import server/verbs { Verbs }
import ./access
import ./setup { Setup }

// Each change is one transaction. One that's sent again with the same idempotency-key header gets
// the first reply.
pub fn add_routes(edit router: http.Router<Text>) { router.change("POST /runs", start_run) }

data NewRun is Json { setup: Setup }
data Started is Json, Row { id: Int }

fn start_run(caller: SignedIn<Text>, edit tx: Tx, new: NewRun) -> Created<Started> {
  setup = new.setup
  Created(row.required(tx.execute_one<Started>("""
    insert into {access.own_runs(caller)} (started_at, sample, analyte, titrant, capacity_ml,
      sample_ml, titrant_molarity, analyte_moles, titrant_moles)
    values (now(), {setup.sample}, {setup.analyte}, {setup.titrant}, {setup.capacity_ml},
      {setup.sample_ml}, {setup.titrant_molarity}, {setup.analyte_moles}, {setup.titrant_moles})
    returning id
    """)))
}
