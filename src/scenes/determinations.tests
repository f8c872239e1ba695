// Making a determination, adding to it and listing it.
import sql
import tasks
import server/scenarios { move_clock }
import server/test_db
import ../main
import ./lab { add_account, admin, with_saved_rows, with_server }
import ./replies { determination_ids, is_refused, outcome_of }
import ./requests {
  add_run, amend, approve, determine, id_of, marked_past_8_2, new_run_json, ready_to_sign,
  refilled_curve, replacing_setup, replicates, run_with, setup_json, sign, with_smaller_sample,
}

with main

// ## Its results

test "a determination averages the titres that agree, less any blank" {
  with_server(() => {
    ann = add_account("Ann")
    runs = replicates(ann, "25.30 24.50 24.55 24.60")
    first = determine(ann, runs)
    expect first.status() == 201
    expect first.body
      == `{"id":1,"version":8,"results":{"used":[2,3,4],"mean_ml":24.550,`
        + `"analyte_molarity":0.098200,"rsd_percent":0.20,"problem":null}}`

    blank = replicates(ann, "0.55", setup_json(analyte: "water", capacity_ml: "10"))[0]
    expect outcome_of(determine(ann, runs, blank: blank)) == "10 [2,3,4] 24.550 0.096000 0.21"
    expect outcome_of(determine(ann, runs, tolerance_ml: "5")) == "8 [1,2,3,4] 24.738 0.098950 1.52"
    expect outcome_of(determine(ann, [4, 1, 2])) == "6 [4,2] 24.550 0.098200 0.29"

    shown = ann.get("/determinations/2")
    expect outcome_of(shown) == "10 [2,3,4] 24.550 0.096000 0.21"
    expect shown.text_at("analyst.name") == "Ann" and shown.json_at("tolerance_ml") == "0.10"
    expect shown.int_at("runs.size") == 4
    expect shown.json_at("runs.0") == `{"id":1,"version":2,"titre_ml":25.300}`
    expect shown.json_at("blank") == `{"id":5,"version":2,"titre_ml":0.550}`
    expect ann.get("/determinations/4").json_at("blank") == "null"
    expect outcome_of(ann.get("/determinations/4")) == "6 [4,2] 24.550 0.098200 0.29"
  })
}

test "a titre may come from a pH curve, of a run that's open or signed" {
  with_server(() => {
    ann = add_account("Ann")
    _ = run_with(ann, refilled_curve)
    other = replicates(ann, "24.55")[0]
    expect outcome_of(determine(ann, [1, other])) == "7 [1,2] 24.525 0.098100 0.14"
    expect sign(admin(), "/runs/1", 5).status() == 200
    expect outcome_of(determine(ann, [1, other])) == "8 [1,2] 24.525 0.098100 0.14"
  })
}

test "a blank has to have an endpoint, and leave a net titre" {
  with_server(() => {
    (ann, setup) = (add_account("Ann"), setup_json(sample_ml: "100", molarity: "0.0001"))
    runs = replicates(ann, "0.45 0.47 0.05 0.46", setup)[..2]
    expect outcome_of(determine(ann, runs, blank: 3)) == "6 [1,2] 0.460 0.00000041 3.45"
    expect outcome_of(determine(ann, runs, blank: 4)) == "6 no_net_titre"
    unfinished = id_of(run_with(ann, setup: setup))
    expect outcome_of(determine(ann, runs, blank: unfinished)) == "5 no_blank_endpoint"
  })
}

// ## Its runs

test "a determination takes up to ten different runs of the caller's, whose setups match" {
  with_server(() => {
    (ann, ida) = (add_account("Ann"), add_account("Ida", :instructor))
    eleven = replicates(ann, "24.5 ".repeat(11))
    smaller = replicates(ann, "24.5", setup_json(sample_ml: "20"))[0]
    stronger = replicates(ann, "0.5", setup_json(molarity: "0.2"))[0]
    expect is_refused(determine(ann, [1, 2, 1]), 422, "duplicate_run")
    expect is_refused(determine(ann, [1, 2], blank: 2), 422, "duplicate_run")
    expect is_refused(determine(ann, eleven), 422, "too_many_replicates")
    expect is_refused(determine(ann, [1, smaller]), 422, "setups_differ")
    expect is_refused(determine(ann, [1], blank: stronger), 422, "setups_differ")
    expect determine(ann, []).status() == 400 and determine(ann, [1, 99]).status() == 404
    for tolerance in ["-0.01", "5.01", "0.105"] {
      expect determine(ann, [1], tolerance_ml: tolerance).status() == 400
    }

    expect determine(ida, [1, 2]).status() == 403
    expect determine(ida, replicates(ida, "24.5"), blank: 1).status() == 403
    expect test_db.rows("select 1 from determination").is_empty()
    expect determine(ann, eleven[..10], blank: 11, tolerance_ml: "0").status() == 201
  })
}

test "replicates have to match in their endpoint_ph, and a blank needn't" {
  with_server(() => {
    (ann, setup, path) = (add_account("Ann"), setup_json(endpoint_ph: "8.2"), "/determinations/1")
    runs = [
      id_of(run_with(ann, refilled_curve, setup)),
      id_of(run_with(ann, marked_past_8_2, setup)),
    ]
    blank = replicates(ann, "0.05")[0]
    expect outcome_of(determine(ann, runs, blank: blank)) == "10 [1,2] 24.535 0.097940 0.09"
    for other in [setup_json(endpoint_ph: "8.3"), setup_json()] {
      odd = id_of(run_with(ann, marked_past_8_2, other))
      expect is_refused(add_run(ann, path, odd), 422, "setups_differ")
      expect is_refused(determine(ann, [odd, 1]), 422, "setups_differ")
    }

    for (run, version) in [(1, 5), (2, 3), (blank, 2)] {
      expect sign(admin(), "/runs/{run}", version).status() == 200
    }

    expect outcome_of(sign(admin(), path, 13)) == "13 [1,2] 24.535 0.097940 0.09"
    expect amend(ann, "/runs/1", 6, [replacing_setup(setup_json())]).status() == 201
    shown = ann.get(path)
    expect outcome_of(shown) == "14 setups_differ"
    expect shown.json_at("sign_offs.0.setup.endpoint_ph") == "8.200"
  })
}

test "its analyst adds runs to a determination until they agree" {
  with_server(() => {
    (ann, path) = (add_account("Ann"), "/determinations/1")
    runs = replicates(ann, "24.50 24.61") + [id_of(run_with(ann))]
    expect outcome_of(determine(ann, runs)) == "5 not_concordant"

    fourth = replicates(ann, "24.62")[0]
    expect add_run(add_account("Ida", :instructor), path, fourth).status() == 403
    added = add_run(ann, path, fourth)
    expect added.status() == 201 and added.int_at("id") == 1
    expect outcome_of(added) == "7 [2,4] 24.615 0.098460 0.03"

    smaller = replicates(ann, "24.6", setup_json(sample_ml: "20"))[0]
    expect is_refused(add_run(ann, path, fourth), 422, "duplicate_run")
    expect is_refused(add_run(ann, path, smaller), 422, "setups_differ")
    expect add_run(ann, path, 99).status() == 404
    expect outcome_of(ann.get(path)) == outcome_of(added)
    expect ann.get(path).json_at("runs.2") == `{"id":3,"version":1,"titre_ml":null}`
  })
}

test "neither its blank nor someone else's run can be added to a determination" {
  with_server(() => {
    (ann, ida) = (add_account("Ann"), add_account("Ida", :instructor))
    (idas, anns) = (replicates(ida, "24.50 0.55"), replicates(ann, "24.50"))
    expect determine(ida, idas[..1], blank: idas[1]).status() == 201
    expect is_refused(add_run(ida, "/determinations/1", idas[1]), 422, "duplicate_run")
    expect add_run(ida, "/determinations/1", anns[0]).status() == 403
  })
}

test "runs that are added at once take turns, and stop at ten" {
  with_server(() => {
    (ann, path) = (add_account("Ann"), "/determinations/1")
    runs = replicates(ann, "24.5 ".repeat(13))
    expect determine(ann, runs[..8], blank: runs[12]).status() == 201
    replies = tasks.map_index(4, i => add_run(ann, path, runs[8 + i]))
    expect replies
        .filter(reply => reply.status() == 201)
        .map(reply => reply.int_at("version"))
        .sorted()
      == [20, 22]
    expect replies.count(reply => is_refused(reply, 422, "too_many_replicates")) == 2
    expect ann.get(path).int_at("runs.size") == 10
    expect is_refused(add_run(ann, path, runs[0]), 422, "duplicate_run")
  })
}

test "nobody makes over a thousand determinations in a day" {
  earlier: Sql = """
    insert into determination (analyst_id, created_at, tolerance_ml)
    select 1, now(), 0.1 from generate_series(1, 999)
    """
  with_saved_rows([earlier], () => {
    (ann, runs) = (add_account("Ann"), replicates(admin(), "24.5"))
    expect determine(admin(), runs).status() == 201
    refusal = determine(admin(), runs)
    expect is_refused(refusal, 429, "too_many_runs")
    expect refusal.text_at("error") == "nobody makes over 1000 determinations in a day"
    expect admin().post("/runs", new_run_json()).status() == 201
    expect determine(ann, replicates(ann, "24.5")).status() == 201
    move_clock(24h)
    expect determine(admin(), runs).status() == 201
  })
}

// ## The list

test "determinations are listed a page at a time, by analyst and by whether a sign-off is current" {
  with_server(() => {
    (ann, bo, ida) = (add_account("Ann"), add_account("Bo"), add_account("Ida", :instructor))
    (anns, bos, _) = (ready_to_sign(ann, "River"), ready_to_sign(bo, "Lake"), ready_to_sign(ann))
    expect sign(ida, anns, 9).status() == 200 and sign(ida, bos, 9).status() == 200
    expect determination_ids(ida) == [1, 2, 3]
      and determination_ids(ann) == [1, 3]
      and determination_ids(bo) == [2]
    expect determination_ids(ida, "?analyst_id=2") == [1, 3]
      and determination_ids(bo, "?analyst_id=2").is_empty()
    expect determination_ids(ida, "?signed_off=true") == [1, 2]
      and determination_ids(ida, "?signed_off=false") == [3]
    expect determination_ids(ida, "?signed_off=true&analyst_id=3") == [2]
    expect determination_ids(ida, "?limit=2") == [1, 2]
    expect determination_ids(ida, "?after={ida.get("/determinations?limit=2").text_at("next")}")
      == [3]

    // Ann's blank changes, and so does the name of Bo's first sample.
    expect approve(ida, "/runs/3", 3).status() == 201
    expect amend(bo, "/runs/4", 3, [with_smaller_sample()]).status() == 201
    expect determination_ids(ida, "?signed_off=false") == [1, 2, 3]
      and sign(ida, anns, 10).status() == 200
    page = ida.get("/determinations")
    expect page.text_at("items.0.analyst") == "Ann" and page.int_at("items.0.analyst_id") == 2
    expect page.json_at("items.0.signed_off") == "true"
      and page.json_at("items.1.signed_off") == "false"
    expect page.text_at("items.0.sample") == "River" and page.text_at("items.1.sample") == "Flask 1"
  })
}
