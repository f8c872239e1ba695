// Amendments to a signed-off run, and which of them count as reviewed.
import error
import sql
import tasks
import ../main
import ./lab { add_account, admin, execute, with_server }
import ./replies { endpoint_of, is_refused, run_rows, text_of }
import ./requests {
  amend, approve, marking, replacing_setup, run_with, setup_json, sign, two_jumps,
}

with main

// ## Amending

test "amendments build on each other, and leave what was signed as it is" {
  with_server(() => {
    (ann, ida) = (add_account("ann"), add_account("ida", :instructor))
    path = run_with(ann, "0.5, 10.5 marked, 20")
    expect sign(ida, path, 3).status() == 200
    signed = ann.get(path)
    expect signed.json_at("amended") == "null"

    expect amend(ann, path, 4, [marking("13")]).json_at("results.analyte_molarity") == "0.050000"
    stronger = replacing_setup(setup_json(molarity: "0.2"))
    expect amend(ida, path, 5, [stronger], "Standardized").status() == 201

    run = ann.get(path)
    for part in ["setup", "readings", "results", "sign_off"] {
      expect run.json_at(part) == signed.json_at(part)
    }

    expect run.text_at("amendments.0.author.name") == "ann"
    expect run.json_at("amendments.0.results.analyte_molarity") == "0.050000"
    expect run.text_at("amendments.1.author.name") == "ida"
    expect run.text_at("amendments.1.reason") == "Standardized"
    expect run.json_at("amended.readings.1.ml") == "13.00"
    expect run.json_at("amended.results.analyte_molarity") == "0.100000"
  })
}

test "an amendment needs a signed-off run and a reason, and follows the readings' rules" {
  with_server(() => {
    ann = add_account("ann")
    run = run_with(ann, "0.5, 10, 20")
    expect is_refused(amend(ann, run, 3, [marking("11")]), 409, "open")
    expect sign(admin(), run, 3).status() == 200
    expect amend(add_account("bo"), run, 4, [marking("11")]).status() == 404
    expect amend(ann, run, 4, [marking("11")], " ").status() == 400
    expect is_refused(amend(ann, run, 4, [marking("21")]), 422, "goes_down")
    expect is_refused(amend(ann, run, 4, [marking("51")]), 422, "over_capacity")
    expect ann.get(run).int_at("amendments.size") == 0
  })
}

test "of two amendments to the same version, only one is saved" {
  with_server(() => {
    clients = [add_account("ann"), add_account("ida", :instructor)]
    run = run_with(clients[0], "0.5, 10")
    expect sign(admin(), run, 2).status() == 200
    expect tasks.map_index(2, i => amend(clients[i], run, 3, [marking("1{i}")]).status()).sorted()
      == [201, 409]
    expect admin().get(run).int_at("amendments.size") == 1
  })
}

test "an amendment adds an endpoint_ph, which is the sheet's last column" {
  with_server(() => {
    (ann, setup) = (add_account("Ann"), setup_json(titrant_moles: 2))
    run = run_with(ann, two_jumps, setup)
    expect sign(admin(), run, 6).status() == 200
    added = replacing_setup(setup_json(titrant_moles: 2, endpoint_ph: "9.5"))
    expect amend(ann, run, 7, [added]).status() == 201

    shown = ann.get(run)
    expect endpoint_of(shown) == "ph_curve 10.000 2 3 0.020000"
    expect not shown.json_at("setup").contains("endpoint_ph")
    expect shown.json_at("amended.setup.endpoint_ph") == "9.500"
    expect text_of(ann.get("/results.csv")).lines()[0]
      == "run,amendment,is_latest,analyst,started_at,sample,analyte,titrant,capacity_ml,sample_ml,"
        + "titrant_molarity,analyte_moles,titrant_moles,delivered_ml,endpoint_method,endpoint_ml,"
        + "analyte_molarity,entered_by,entered_at,reason,reviewed,endpoint_ph"
    expect run_rows(ann, "analyte titrant endpoint_method endpoint_ml endpoint_ph")
      == ["HCl NaOH ph_curve 10.000 ", "HCl NaOH set_ph 20.000 9.500"]
  })
}

test "only an amendment changes or drops a signed endpoint_ph" {
  with_server(() => {
    ann = add_account("Ann")
    run = run_with(ann, "0 pH -1, 10 pH 1, 20 pH 2", setup_json(endpoint_ph: "-0.5"))
    expect sign(admin(), run, 3).status() == 200
    statements: List<sql.Statement> = [
      "update run set endpoint_ph = 1",
      "update run set endpoint_ph = null",
    ]
    for statement in statements {
      expect execute(statement) fails error.Error { status: 500, .. }
    }

    expect amend(ann, run, 4, [replacing_setup(setup_json(endpoint_ph: "1.5"))]).status() == 201
    expect amend(ann, run, 5, [replacing_setup(setup_json())]).status() == 201
    expect ann.get(run).json_at("setup.endpoint_ph") == "-0.500"
    expect run_rows(ann, "endpoint_method endpoint_ml endpoint_ph")
      == ["set_ph 2.500 -0.500", "set_ph 15.000 1.500", "ph_curve 5.000 "]
  })
}

test "the last twenty amendments are left for reviewers" {
  set_time_limit(2m)
  with_server(() => {
    (ann, ida) = (add_account("Ann"), add_account("Ida", :instructor))
    run = run_with(ann, "0, 24.50 marked")
    expect sign(ida, run, 2).status() == 200
    for version in 3..83 {
      expect amend(ann, run, version, [marking("25")]).status() == 201
    }

    expect is_refused(amend(ann, run, 83, [marking("25")]), 422, "too_many_amendments")
    for version in 83..103 {
      expect amend(ida, run, version, [marking("24")]).status() == 201
    }

    expect is_refused(amend(ida, run, 103, [marking("24")]), 422, "too_many_amendments")
    expect is_refused(approve(ida, run, 103), 422, "too_many_amendments")
    expect ann.get(run).int_at("amendments.size") == 100
  })
}

// ## Reviewing

test "an analyst's amendment doesn't pass for a signed result" {
  with_server(() => {
    (ann, ida) = (add_account("Ann"), add_account("Ida", :instructor))
    run = run_with(ann, "0, 24.50 marked")
    expect sign(ida, run, 2).status() == 200
      and amend(ann, run, 3, [marking("25.00")]).status() == 201
    expect ida.get("/results.csv").body.lines()[0].ends_with(",reason,reviewed,endpoint_ph")
    expect run_rows(ida, "amendment analyte_molarity reviewed is_latest")
      == ["0 0.098000 true false", "1 0.100000 false true"]
    expect ida.get(run).json_at("amendments.0.reviewed") == "false"
  })
}

test "a reviewer approves a run as amended so far, and its analyst can't" {
  with_server(() => {
    (ann, ida) = (add_account("Ann"), add_account("Ida", :instructor))
    run = run_with(ann, "0, 24.50 marked")
    expect sign(ida, run, 2).status() == 200
      and amend(ann, run, 3, [marking("25.00")]).status() == 201
    amended = ann.get(run).json_at("amended")
    expect is_refused(approve(ann, run, 4), 422, "no_corrections")

    approval = approve(ida, run, 4)
    expect approval.status() == 201 and approval.int_at("version") == 5
    expect ann.get(run).json_at("amended") == amended
    expect run_rows(ida, "amendment analyte_molarity reviewed is_latest")
      == ["0 0.098000 true false", "1 0.100000 false false", "2 0.100000 true true"]
  })
}

test "an instructor can't approve their own run, but another of the same name can" {
  with_server(() => {
    (ida, other_ida) = (add_account("Ida", :instructor), add_account("Ida", :instructor))
    run = run_with(ida, "0, 24.50 marked")
    expect sign(admin(), run, 2).status() == 200
      and amend(ida, run, 3, [marking("25")]).status() == 201
    expect is_refused(approve(ida, run, 4), 422, "no_corrections")
    expect approve(other_ida, run, 4).status() == 201
    expect run_rows(ida, "entered_by reviewed") == ["admin true", "Ida false", "Ida true"]
  })
}

test "an approval needs a signed-off run, its version, a reason and an empty list" {
  with_server(() => {
    run = run_with(add_account("Ann"), "0, 24.50 marked")
    expect is_refused(approve(admin(), run, 2), 409, "open")
    expect sign(admin(), run, 2).status() == 200
    expect approve(add_account("Bo"), run, 3).status() == 404
    expect is_refused(approve(admin(), run, 2), 409, "stale")
    expect approve(admin(), run, 3, " ").status() == 400
    expect admin().post("{run}/amendments", `{"version":3,"reason":"Checked"}`).status() == 400
    expect admin().get(run).int_at("amendments.size") == 0
  })
}

// Both instructors are named Ida, so that only their accounts tell them apart.
type Member = student | instructor | namesake
type Members = List<Member> where it.size <= 4

test "a row is reviewed just when an instructor other than the run's analyst entered it" (
  analyst: Member,
  authors: Members,
) {
  set_time_limit(2m)
  with_server(() => {
    clients = [add_account("Ann"), add_account("Ida", :instructor), add_account("Ida", :instructor)]
    run = run_with(clients[Int(analyst)], "0, 24.50 marked")
    expect sign(admin(), run, 2).status() == 200

    var expected: List<Text> = ["true"]
    for author in authors {
      reply = amend(clients[Int(author)], run, 2 + expected.size, [marking("25")])
      expect reply.status() == if author is :student and analyst != author { 404 } else { 201 }
      if reply.status() == 201 {
        expected.push("{author is not :student and author != analyst}")
      }
    }

    for reader in [clients[Int(analyst)], admin()] {
      expect run_rows(reader, "reviewed") == expected
      shown = reader.get(run)
      for number in 1..expected.size {
        expect shown.json_at("amendments.{number - 1}.reviewed") == expected[number]
      }
    }
  })
}
