// Starting a run, recording its readings and looking at it.
import json
import sql
import tasks
import server/scenarios { move_clock }
import server/test_db
import ../main
import ./lab { add_account, admin, execute, with_saved_rows, with_server }
import ./replies { is_refused }
import ./requests {
  amend, correct, marking, new_run_json, replacing, replacing_setup, run_with, setup_json, sign,
}

with main

// ## Starting a run

test "a setup that's out of range is refused" {
  with_server(() => {
    ann = add_account("ann")
    for setup in [
      setup_json(sample: ""),
      setup_json(capacity_ml: "0"),
      setup_json(capacity_ml: "50.005"),
      setup_json(sample_ml: "0"),
      setup_json(molarity: "-0.1"),
      setup_json(titrant_moles: 0),
    ] {
      expect ann.post("/runs", new_run_json(setup: setup)).status() == 400
    }
  })
}

test "an endpoint_ph has the range and places of any pH" {
  with_server(() => {
    ann = add_account("Ann")
    run = run_with(ann)
    for setup in ["16.001", "-2.001", "8.2005"].map(ph => setup_json(endpoint_ph: ph)) {
      for reply in [
        ann.post("/runs", new_run_json(setup: setup)),
        correct(ann, run, 1, [replacing_setup(setup)]),
      ] {
        expect reply.status() == 400 and reply.body.contains("setup.endpoint_ph")
      }
    }

    of_null = run_with(ann, "0, 10 marked", setup_json(endpoint_ph: "null"))
    expect ann.get(of_null).json_at("setup") == ann.get(run).json_at("setup")
  })
}

test "a text with a NUL in it is refused, since Postgres can't keep one" {
  with_server(() => {
    ann = add_account("ann")
    (run, setup) = (run_with(ann, "0.5, 10"), setup_json("Flask\x00"))
    expect ann.post("/runs", new_run_json(setup: setup)).status() == 400
    expect correct(ann, run, 2, [replacing_setup(setup)]).status() == 400
    expect sign(admin(), run, 2).status() == 200
    expect amend(ann, run, 3, [replacing_setup(setup)]).status() == 400
    expect amend(ann, run, 3, [marking("11")], "Misread\x00").status() == 400
    expect ann.get(run).int_at("version") == 3
  })
}

test "nobody starts over a thousand runs in a day" {
  earlier: Sql = """
    insert into run (analyst_id, started_at, sample, analyte, titrant, capacity_ml, sample_ml,
      titrant_molarity, analyte_moles, titrant_moles)
    select 1, now(), 'Flask', 'HCl', 'NaOH', 50, 25, 0.1, 1, 1 from generate_series(1, 999)
    """
  with_saved_rows([earlier], () => {
    expect admin().post("/runs", new_run_json()).status() == 201
    refusal = admin().post("/runs", new_run_json())
    expect is_refused(refusal, 429, "too_many_runs")
    expect refusal.text_at("error") == "nobody starts over 1000 runs in a day"
    expect add_account("ann").post("/runs", new_run_json()).status() == 201
    move_clock(24h)
    expect admin().post("/runs", new_run_json()).status() == 201
  })
}

// Rows that are copied to another database, as by logical replication, leave their counter behind.
test "a new run never takes the place of one that has its id" {
  with_server(() => {
    ann = add_account("ann")
    run = run_with(ann, "0.5, 10")
    before = ann.get(run).body
    execute("select setval('run_id_seq', 1, false)")

    reply = ann.post("/runs", new_run_json())
    expect ann.get(run).body == before
    expect reply.status() == 500
    expect ann.post("/runs", new_run_json()).int_at("id") == 2
  })
}

// ## Readings

test "each reading is answered with the results so far" {
  with_server(() => {
    ann = add_account("ann")
    run = run_with(ann, "0.5, 49.5, refill 1")
    reply = ann.post("{run}/readings", `{"ml":12.35,"colour_changed":true}`)
    expect reply.status() == 201 and reply.int_at("version") == 4
    expect reply.json_at("results.delivered_ml") == "60.35"
    expect reply.json_at("results.endpoint.ml") == "60.350"
    expect reply.json_at("results.analyte_molarity") == "0.241400"
  })
}

test "a reading may spell out that it's an addition, or that it has no pH" {
  with_server(() => {
    ann = add_account("ann")
    run = run_with(ann, "0 pH null, refill 1 pH null")
    expect ann.post("{run}/readings", `{"kind":"addition","ml":10,"ph":null}`).status() == 201
    plain = run_with(ann, "0, refill 1, 10")
    expect ann.get(run).json_at("readings") == ann.get(plain).json_at("readings")
  })
}

test "a reading that breaks a rule is refused, and isn't saved" {
  with_server(() => {
    ann = add_account("ann")
    path = "{run_with(ann, "0.5, 10")}/readings"
    expect is_refused(ann.post(path, `{"ml":9.99}`), 422, "goes_down")
    expect is_refused(ann.post(path, `{"ml":50.01}`), 422, "over_capacity")
    expect is_refused(ann.post(path, `{"kind":"start","ml":0}`), 422, "second_start")
    for malformed in [`{"ml":10.005}`, `{"kind":"refill","ml":-1}`, `{"ml":11,"ph":17}`, `{}`] {
      expect ann.post(path, malformed).status() == 400
    }

    expect is_refused(ann.post("/runs", new_run_json("51")), 422, "over_capacity")
    expect test_db.rows("select 1 from reading").size == 2
  })
}

test "a reading's version has to be the current one, unless it's refused for something else first" {
  with_server(() => {
    ann = add_account("ann")
    run = run_with(ann)
    path = "{run}/readings"
    expect ann.post(path, `{"ml":10,"version":1}`).status() == 201
    for body in [`{"ml":11,"version":1}`, `{"ml":11,"version":3}`, `{"ml":9,"version":0}`] {
      expect is_refused(ann.post(path, body), 409, "stale")
    }

    for malformed in [`{"version":2}`, `{"ml":11,"version":2.5}`, `{"ml":11,"verison":1}`] {
      expect ann.post(path, malformed).status() == 400
    }

    expect admin().post(path, `{"ml":11,"version":1}`).status() == 403
    expect correct(ann, run, 2, [replacing(2, `{"ml":11,"version":2}`)]).status() == 400
    expect sign(admin(), run, 2).status() == 200
    expect is_refused(ann.post(path, `{"ml":11,"version":2}`), 409, "signed_off")
    expect is_refused(ann.post(path, `{"ml":11,"version":3}`), 409, "signed_off")
    expect ann.get(run).int_at("readings.size") == 2
  })
}

test "of readings that name the same version at once, only one is saved" {
  with_server(() => {
    ann = add_account("ann")
    run = run_with(ann)
    statuses = tasks.map_index(3, _ => ann.post("{run}/readings", `{"ml":10,"version":1}`).status())
    expect statuses.sorted() == [201, 409, 409] and ann.get(run).int_at("readings.size") == 2
  })
}

test "only its analyst adds to a run" {
  with_server(() => {
    path = "{run_with(add_account("ann"))}/readings"
    expect add_account("bo").post(path, `{"ml":1}`).status() == 404
    expect add_account("ida", :instructor).post(path, `{"ml":1}`).status() == 403
    expect admin().post("/runs/99/readings", `{"ml":1}`).status() == 404
  })
}

test "readings that are sent at once take turns, and never go down" {
  with_server(() => {
    ann = add_account("ann")
    path = "{run_with(ann)}/readings"
    levels = [20, 10, 30, 30, 25]
    statuses =
      tasks.map_index(5, i => ann.post(path, json.object().put("ml", levels[i]).finish()).status())
    expect statuses.all(status => status is 201 | 422) and statuses[2] == 201 and statuses[3] == 201
    stored = test_db.rows("select ml from reading where number > 1 order by number")
      .map(row => row[0] else "")
    expect stored.size == statuses.count(status => status == 201) and stored.is_sorted()
  })
}

// ## Looking at runs

test "a run is shown with its readings, segments and results" {
  with_server(() => {
    ann = add_account("ann")
    run = ann.get(run_with(ann, "0.5, 49.5 pH 3, refill 1, 1.05 pH 10.5, 6 pH 12"))
    expect run.text_at("analyst.name") == "ann" and run.text_at("setup.sample") == "Flask 1"
    expect run.json_at("readings.3")
      == `{"number":4,"kind":"addition","ml":1.05,"ph":10.500,"colour_changed":false,"delivered_ml":49.05}`
    expect run.json_at("segments")
      == `[{"from_ml":0.50,"to_ml":49.50},{"from_ml":1.00,"to_ml":6.00}]`
    expect run.json_at("results.delivered_ml") == "54.00"
    expect run.json_at("results.endpoint")
      == `{"method":"ph_curve","ml":49.025,"from_reading":2,"to_reading":4}`
  })
}

test "instructors see every run, and an analyst only their own" {
  with_server(() => {
    (ann, bo, ida) = (add_account("ann"), add_account("bo"), add_account("ida", :instructor))
    (anns, _) = (run_with(ann), run_with(bo))
    expect bo.get(anns).status() == 404 and ida.get(anns).status() == 200
    expect bo.get("/runs").int_at("items.size") == 1
    expect bo.get("/runs?analyst_id=2").int_at("items.size") == 0
    expect ida.get("/runs").int_at("items.size") == 2
    expect ida.get("/runs?analyst_id=3").text_at("items.0.analyst") == "bo"
  })
}
