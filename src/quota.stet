// Limits how many runs and determinations an account adds in a day, which stops a runaway client
// from filling the database.
import error
import sql { Row }
import server/db { Tx }
import server/http { MaybeStaff }
import server/row
import ./access
import ./actor { Actor }

const max_a_day = 1000

// Each is counted apart from the other. Its name and its verb are words of its refusal.
pub table Quota  | verb: Literal {
  runs           | "starts"
  determinations | "makes"
}

data Added is Row { analyst_id: Int, added_at: Moment }

fn Quota.rows(self, user: MaybeStaff<Text>) -> sql.Rows<Added> {
  match self {
    :runs => "select analyst_id, started_at as added_at from {access.visible_runs(user)}"
    :determinations =>
      "select analyst_id, created_at as added_at from {access.visible_determinations(user)}"
  }
}

// Those that are added at the same moment can go a few over the limit, which does no harm.
pub fn check(edit tx: Tx, user: MaybeStaff<Text>, actor: Actor, quota: Quota) {
  recent = row.required(tx.one<Int>("""
    select count(*) from {quota.rows(user)} added
    where analyst_id = {actor.id} and added_at > {actor.now - 24h}
    """))
  if recent >= max_a_day {
    fail error.new(
      429,
      "nobody {quota.verb} over {max_a_day} {quota} in a day",
      code: "too_many_runs",
    )
  }
}
