// Signing a determination off, and signing it again once its runs have changed.
import error
import sql
import tasks
import server/scenarios { TestClient }
import server/test_db
import ../main
import ./lab { add_account, admin, execute, with_server }
import ./replies { determination_ids, determination_rows, is_refused, outcome_of }
import ./requests {
  add_run, amend, approve, determine, determine_two_batches, id_of, marking, ready_to_sign,
  replicates, run_with, sign, sign_overlapping_determinations, sign_runs, with_smaller_sample,
}

with main

fn runs_and_their_sheet(client: TestClient) -> List<Text> {
  paths: List<Text> = ["/runs", "/runs/1", "/runs/2", "/runs/3", "/runs/4", "/results.csv"]
  paths.map(path => copy client.get(path).body)
}

test "a determination is signed once its runs are reviewed, and again after they're amended" {
  with_server(() => {
    (ann, ida, path) = (add_account("Ann"), add_account("Ida", :instructor), "/determinations/1")
    expect determine(ann, replicates(ann, "25.30 24.50 24.55 24.60")).status() == 201
    sign_runs(ida, [2, 3, 4])
    expect is_refused(sign(ida, path, 10), 409, "stale")
    expect is_refused(sign(ida, path, 11), 409, "unreviewed")
    sign_runs(ida, [1])
    before = runs_and_their_sheet(ann)
    expect is_refused(sign(ida, path, 11), 409, "stale")
    signed = sign(ida, path, 12)
    expect signed.status() == 200 and outcome_of(signed) == "12 [2,3,4] 24.550 0.098200 0.20"
    expect is_refused(sign(ida, path, 12), 409, "signed_off")
    expect is_refused(sign(ida, path, 11), 409, "signed_off")
    expect runs_and_their_sheet(ann) == before
    columns = "sample analyte_molarity blank_ml is_current"
    expect determination_rows(ann, columns) == ["Flask 2 0.098200  true"]

    spare = replicates(ann, "24.55")[0]
    expect is_refused(add_run(ann, path, spare), 409, "signed_off")
    shown = ann.get(path)
    expect outcome_of(shown, "sign_offs.0.") == outcome_of(signed)
    expect shown.text_at("sign_offs.0.instructor.name") == "Ida"
    expect shown.text_at("sign_offs.0.signed_at").starts_with("2027-03-01T09:")
    expect shown.json_at("sign_offs.0.setup") == ann.get("/runs/2").json_at("setup")
    expect shown.json_at("sign_offs.0.runs") == shown.json_at("runs")
    expect shown.json_at("sign_offs.0.is_current") == "true"
    superseded = shown.json_at("sign_offs.0").replace(`"is_current":true`, `"is_current":false`)

    expect amend(ann, "/runs/4", 3, [marking("24.80")]).status() == 201
    expect outcome_of(ann.get(path)) == "13 [2,3] 24.525 0.098100 0.14"
    expect ann.get(path).json_at("sign_offs") == "[{superseded}]"
    expect determination_rows(ann, columns) == ["Flask 2 0.098200  false"]
    expect determination_ids(ann, "?signed_off=false") == [1]
      and determination_ids(ann, "?signed_off=true").is_empty()
    expect is_refused(add_run(ann, path, spare), 409, "signed_off")
    expect is_refused(sign(ida, path, 13), 409, "unreviewed")
    expect approve(ida, "/runs/4", 4).status() == 201 and sign(ida, path, 14).status() == 200
    expect outcome_of(ann.get(path), "sign_offs.1.") == "14 [2,3] 24.525 0.098100 0.14"
    expect ann.get(path).json_at("sign_offs.1.is_current") == "true"
    expect determination_rows(ann, columns) == ["Flask 2 0.098200  false", "Flask 2 0.098100  true"]

    expect amend(ida, "/runs/2", 3, [with_smaller_sample()]).status() == 201
    last = ann.get(path)
    expect outcome_of(last) == "15 setups_differ" and last.json_at("sign_offs.0") == superseded
    expect last.json_at("sign_offs.1.is_current") == "false"
    expect determination_rows(ann, columns)
      == ["Flask 2 0.098200  false", "Flask 2 0.098100  false"]
    expect is_refused(sign(ida, path, 15), 422, "setups_differ")
  })
}

test "a run may be in two determinations, and each is current until one of its own runs changes" {
  with_server(() => {
    ann = add_account("Ann")
    sign_overlapping_determinations(ann)
    expect determination_rows(ann, "analyte_molarity is_current")
      == ["0.098200 true", "0.104100 true"]
    expect determination_ids(ann, "?signed_off=true") == [1, 2]

    expect approve(admin(), "/runs/1", 3).status() == 201
    expect determination_rows(ann, "is_current") == ["false", "true"]
    expect determination_ids(ann, "?signed_off=true") == [2]

    expect approve(admin(), "/runs/5", 3).status() == 201
    expect determination_rows(ann, "is_current") == ["false", "false"]
    expect determination_ids(ann, "?signed_off=true").is_empty()
  })
}

test "a determination can't be signed with a problem, or with a blank that isn't reviewed" {
  with_server(() => {
    ann = add_account("Ann")
    sign_runs(admin(), replicates(ann, "24.50 24.55 30"))
    unfinished = run_with(ann)
    expect determine(ann, [1, 2], blank: id_of(unfinished)).status() == 201
    expect is_refused(sign(admin(), "/determinations/1", 7), 409, "unreviewed")
    expect sign(admin(), unfinished, 1).status() == 200
    expect is_refused(sign(admin(), "/determinations/1", 8), 422, "no_blank_endpoint")

    expect determine(ann, [1, 3]).status() == 201
    expect is_refused(sign(admin(), "/determinations/2", 6), 422, "not_concordant")
    expect determine(ann, [1, 2], blank: 3).status() == 201
    expect is_refused(sign(admin(), "/determinations/3", 9), 422, "no_net_titre")
    expect test_db.rows("select 1 from determination_sign_off").is_empty()
  })
}

test "only another instructor signs a determination" {
  with_server(() => {
    (ann, ida) = (add_account("Ann"), add_account("Ida", :instructor))
    (anns, idas) = (ready_to_sign(ann), ready_to_sign(ida))
    expect sign(ann, anns, 9).status() == 403 and is_refused(sign(ida, idas, 9), 403, "own_run")
    expect sign(ida, anns, 9).status() == 200 and sign(admin(), idas, 9).status() == 200
  })
}

test "a determination is signed for the sample of its first used run, and listed by its first" {
  with_server(() => {
    ann = add_account("Ann")
    determine_two_batches(ann)
    expect sign(admin(), "/determinations/1", 9).status() == 200
    expect ann.get("/determinations/1").text_at("sign_offs.0.setup.sample") == "Batch 7 B"
    expect determination_rows(ann, "sample analyte_molarity") == ["Batch 7 B 0.098100"]
    expect ann.get("/determinations").text_at("items.0.sample") == "Batch 6"
  })
}

test "a sign-off that races an amendment is stale, or has the figures from before it" {
  with_server(() => {
    (ann, ida) = (add_account("Ann"), add_account("Ida", :instructor))
    path = ready_to_sign(ann)
    (signer, delay) = (each(0, 1), each(0ms, 1ms, 5ms, 50ms))
    replies = tasks.map_index(2, i => {
      if i == signer { return sign(ida, path, 9) }
      scenarios.wait(delay)
      amend(ann, "/runs/2", 3, [marking("24.60")])
    })

    shown = ann.get(path)
    expect replies[1 - signer].status() == 201
      and outcome_of(shown) == "10 [1,2] 24.550 0.096000 0.29"
    if replies[signer].status() == 200 {
      expect outcome_of(shown, "sign_offs.0.") == "9 [1,2] 24.525 0.095900 0.15"
      expect shown.json_at("sign_offs.0.is_current") == "false"
    } else {
      expect is_refused(replies[signer], 409, "stale") and shown.int_at("sign_offs.size") == 0
    }
  })
}

test "of two sign-offs and an added run that arrive at once, only one is saved" {
  with_server(() => {
    (ann, ida) = (add_account("Ann"), add_account("Ida", :instructor))
    (path, spare) = (ready_to_sign(ann), replicates(ann, "24.52")[0])
    adder = each(0..3)
    statuses = tasks.map_index(3, i => {
      (if i == adder { add_run(ann, path, spare) } else { sign(ida, path, 9) }).status()
    })

    is_added = statuses[adder] == 201
    expect statuses.sorted() == [if is_added { 201 } else { 200 }, 409, 409]
    shown = ann.get(path)
    expect (shown.int_at("runs.size"), shown.int_at("sign_offs.size"))
      == if is_added { (3, 0) } else { (2, 1) }
  })
}

test "the database itself refuses to change a signed-off determination" {
  with_server(() => {
    ann = add_account("Ann")
    (path, _) = (ready_to_sign(ann), run_with(ann))
    expect sign(admin(), path, 9).status() == 200
    before = ann.get(path).body
    statements: List<sql.Statement> = [
      "update determination set tolerance_ml = 1",
      "insert into determination_run values (1, 3, 2, 4)",
      "update determination_run set run_id = 4 where number = 0",
      "delete from determination_run where number = 0",
      "update determination_sign_off set instructor_id = 2",
      "delete from determination_sign_off",
    ]
    for statement in statements {
      expect execute(statement) fails error.Error { status: 500, .. }
    }

    expect ann.get(path).body == before
  })
}
