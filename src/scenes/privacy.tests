// That an analyst learns nothing of another's runs or determinations.
import server/scenarios { Reply, TestClient, anonymous }
import server/two_worlds
import ../main
import ./lab { add_account, admin, with_server }
import ./replies { determination_ids, determination_rows }
import ./requests {
  add_reading, add_run, amend, correct, determine, marking, ready_to_sign, run_with, sign,
}

with main

// ## Runs

// How far Ann's run has got when its readings become the secret.
type Stage = recorded | corrected | signed_off | amended

// Takes a run at version 2 to that stage. Only `ml`, and what follows from it, tells the worlds
// apart.
fn work_on(ann: TestClient, run: Str, stage: Stage, ml: Str) -> Reply {
  match stage {
    :recorded => add_reading(ann, run, "{ml} marked")
    :corrected => correct(ann, run, 2, [marking(ml)])
    :signed_off => {
      expect correct(ann, run, 2, [marking(ml)]).status() == 200
      sign(admin(), run, 3)
    }
    :amended => {
      expect sign(admin(), run, 2).status() == 200
      amend(ann, run, 3, [marking(ml)])
    }
  }
}

// Sends what the run's analyst or an instructor could at some stage, and returns what came back.
// Some would be refused because of a reading, or of the run's version.
fn pry(outsider: TestClient, run: Str) -> List<Text> {
  var replies: List<Reply> = [outsider.get(run), add_reading(outsider, run, "20")]
  for version in 2..=4 {
    replies.push(outsider.post("{run}/readings", "\{\"ml\":20,\"version\":{version}}"))
    replies.push(correct(outsider, run, version, [marking("20")]))
    replies.push(amend(outsider, run, version, [marking("20")]))
    replies.push(sign(outsider, run, version))
  }

  replies.map(reply => "{reply.status()} {reply.body}")
}

fn lists_and_sheets() -> List<Text> {
  [
    "/runs?analyst_id=2",
    "/runs?signed_off=true",
    "/runs?signed_off=false",
    "/runs?limit=1",
    "/results.csv?from=2027-03-01&through=2027-03-01",
  ]
}

test "nothing that an analyst is sent depends on another's readings" {
  set_time_limit(5m)
  stage = each(Stage.all)
  two_worlds.run(with_server, worlds => {
    (ann, bo) = (add_account("ann"), add_account("bo"))
    (anns, bos) = (run_with(ann, "0.5, 10"), run_with(bo, "0.5, 10"))
    _ = worlds.secretly_either(
      owner: ann,
      outsiders: [bo, anonymous()],
      () => work_on(ann, anns, stage, "15"),
      () => work_on(ann, anns, stage, "25"),
    )
    _ = pry(bo, anns)
    expect work_on(bo, bos, :amended, "12").status() == 201
    worlds.also_get(lists_and_sheets())
  })
}

test "an analyst can't tell how far another's run has got" {
  set_time_limit(5m)
  two_worlds.run(with_server, worlds => {
    (ann, bo) = (add_account("ann"), add_account("bo"))
    (anns, bos) = (run_with(ann, "0.5, 10"), run_with(bo, "0.5, 10"))
    _ = worlds.secretly(
      owner: ann,
      outsiders: [bo, anonymous()],
      () => work_on(ann, anns, :amended, "15"),
    )
    _ = pry(bo, anns)
    expect work_on(bo, bos, :amended, "12").status() == 201
    worlds.also_get(lists_and_sheets())
  })
}

test "another analyst's run is refused just as one that doesn't exist" {
  with_server(() => {
    (ann, bo) = (add_account("ann"), add_account("bo"))
    run = run_with(ann, "0.5, 10")
    expect work_on(ann, run, each(Stage.all), "15").status() is 200 | 201
    refusals = pry(bo, run)
    expect refusals.all(refusal => refusal.starts_with("404 "))
    expect refusals == pry(bo, "/runs/99")
  })
}

// ## Determinations

// Names another's determination and run in each way that there is. The outsider has a determination
// at `own_path`, of `own_run`.
fn pry_at_determination(
  outsider: TestClient,
  own_path: Str,
  own_run: Int,
  path: Str,
  run: Int,
) -> List<Text> {
  replies = [
    outsider.get(path),
    add_run(outsider, path, run),
    add_run(outsider, path, own_run),
    sign(outsider, path, 9),
    sign(outsider, path, 10),
    add_run(outsider, own_path, run),
    determine(outsider, [own_run, run]),
    determine(outsider, [own_run], blank: run),
    determine(outsider, [run], blank: run),
  ]
  replies.map(reply => "{reply.status()} {reply.body}")
}

test "another analyst's determination is refused just as one that doesn't exist" {
  with_server(() => {
    (ann, bo) = (add_account("Ann"), add_account("Bo"))
    anns = ready_to_sign(ann)
    if each(false, true) { expect sign(admin(), anns, 9).status() == 200 }
    expect determination_ids(bo).is_empty() and determination_rows(bo, "determination").is_empty()

    bos = ready_to_sign(bo)
    refusals = pry_at_determination(bo, bos, 4, anns, 1)
    expect refusals.all(refusal => refusal.starts_with("404 ") and refusal == refusals[0])
    expect refusals == pry_at_determination(bo, bos, 4, "/determinations/99", 99)
  })
}

test "an analyst can't tell whether another's determination is signed" {
  set_time_limit(5m)
  two_worlds.run(with_server, worlds => {
    (ann, bo) = (add_account("ann"), add_account("bo"))
    (anns, bos) = (ready_to_sign(ann), ready_to_sign(bo))
    _ = worlds.secretly(owner: ann, outsiders: [bo, anonymous()], () => sign(admin(), anns, 9))
    (_, _) = (pry_at_determination(bo, bos, 4, anns, 1), pry(bo, "/runs/1"))
    expect sign(admin(), bos, 9).status() == 200
    worlds.also_get([
      "/determinations?analyst_id=2",
      "/determinations?signed_off=true",
      "/determinations?signed_off=false",
      "/determinations.csv?from=2027-03-01&through=2027-03-01",
    ])
  })
}
