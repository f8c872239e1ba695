// Signing a run off, after which it stays as it is.
import error
import sql
import tasks
import ../main
import ./lab { add_account, admin, execute, with_server }
import ./replies { is_refused }
import ./requests { add_reading, amend, correct, marking, run_with, sign }

with main

test "an instructor signs off someone else's run, as they last saw it" {
  with_server(() => {
    (ann, ida) = (add_account("ann"), add_account("ida", :instructor))
    (run, _) = (run_with(ann, "0.5, 10"), run_with(ann))
    expect sign(ann, run, 2).status() == 403
    expect is_refused(sign(ida, run_with(ida), 1), 403, "own_run")
    expect is_refused(sign(ida, run, 1), 409, "stale")
    expect ann.get(run).json_at("sign_off") == "null"

    expect sign(ida, run, 2).status() == 200
    expect ann.get(run).text_at("sign_off.instructor.name") == "ida"
    expect ida.get("/runs?signed_off=true").int_at("items.size") == 1
    expect ida.get("/runs?signed_off=false").int_at("items.size") == 2
  })
}

test "a signed-off run can't be edited, or signed again" {
  with_server(() => {
    ann = add_account("ann")
    run = run_with(ann, "0.5, 10")
    expect sign(add_account("ida", :instructor), run, 2).status() == 200
    signed = ann.get(run).body
    expect is_refused(add_reading(ann, run, "11"), 409, "signed_off")
    expect is_refused(correct(ann, run, 3, [marking("11")]), 409, "signed_off")
    expect is_refused(sign(admin(), run, 3), 409, "signed_off")
    expect ann.get(run).body == signed
  })
}

test "when a reading races a sign-off, only one of them is saved" {
  with_server(() => {
    (ann, ida) = (add_account("ann"), add_account("ida", :instructor))
    run = run_with(ann, "0.5, 10")
    signer = each(0, 1)
    statuses = tasks.map_index(2, i => {
      if i == signer { return sign(ida, run, 2).status() }
      add_reading(ann, run, "11").status()
    })

    is_signed = statuses[signer] == 200
    expect statuses.sorted() == if is_signed { [200, 409] } else { [201, 409] }
    expect ann.get(run).int_at("readings.size") == if is_signed { 2 } else { 3 }
  })
}

test "the database itself refuses to change a signed-off run" {
  with_server(() => {
    ann = add_account("ann")
    run = run_with(ann, "0.5, 10")
    expect sign(admin(), run, 2).status() == 200
      and amend(ann, run, 3, [marking("11")]).status() == 201
    before = ann.get(run).body
    statements: List<sql.Statement> = [
      "update run set analyst_id = 1",
      "update run set started_at = started_at - interval '1 day'",
      "update run set sample = 'Flask 2'",
      "update run set analyte = 'HBr'",
      "update run set titrant = 'KOH'",
      "update run set capacity_ml = 25",
      "update run set sample_ml = 10",
      "update run set titrant_molarity = 0.2",
      "update run set analyte_moles = 2",
      "update run set titrant_moles = 2",
      "update run set endpoint_ph = 8.2",
      "insert into reading values (1, 3, 'addition', 20, null, false)",
      "update reading set ml = 1",
      "delete from reading where number = 2",
      "update sign_off set instructor_id = 2",
      "delete from sign_off",
      "update amendment set reason = 'None'",
      "delete from amendment",
    ]
    execute("update account set name = name")
    for statement in statements {
      expect execute(statement) fails error.Error { status: 500, .. }
    }

    expect ann.get(run).body == before
  })
}
