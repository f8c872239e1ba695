// Requests that are sent again, with an idempotency key or a version.
import tasks
import server/scenarios { Reply, TestClient, move_clock }
import server/test_db
import ../main
import ./lab { add_account, admin, with_key, with_server }
import ./replies { is_refused }
import ./requests {
  add_reading, add_run, amend, correct, determine, inserting, marking, new_run_json, ready_to_sign,
  run_with, sign,
}

with main

// ## Each change

// Every change to a run or a determination. `adds` is what it adds to the database, and
// `late_refusal` is the answer to a retry whose key has expired, once its runs have changed again.
table Change             | status: Int | adds: Str                     | late_refusal: Str? {
  start_run              | 201         | "1 run, 1 version, 1 reading" | none
  reading                | 201         | "1 version, 1 reading"        | "409 signed_off"
  correction             | 200         | "1 version, 1 reading"        | "409 signed_off"
  sign_off               | 200         | "1 version, 1 sign-off"       | "409 signed_off"
  amendment              | 201         | "1 version, 1 amendment"      | "409 stale"
  determination          | 201         | "1 determination, 2 member"   | none
  added_run              | 201         | "1 member"                    | "422 duplicate_run"
  determination_sign_off | 200         | "1 determination sign-off"    | "409 stale"
}

// Gives Ann a determination that's ready to sign, of runs 1 to 3, and run 4, which is open at
// version 2. Returns whoever is to make the change, with their key.
fn Change.prepare(self) -> TestClient {
  ann = add_account("Ann")
  (_, _) = (ready_to_sign(ann), run_with(ann, "0.5, 10"))
  with_key(if self is :sign_off | :determination_sign_off { admin() } else { ann }, "k")
}

fn Change.send(self, client: TestClient) -> Reply {
  insertion = inserting(3, `{"ml":30}`)
  match self {
    :start_run => client.post("/runs", new_run_json())
    :reading => add_reading(client, "/runs/4", "10")
    :correction => correct(client, "/runs/4", 2, [insertion])
    :sign_off => sign(client, "/runs/4", 2)
    :amendment => amend(client, "/runs/1", 3, [insertion])
    :determination => determine(client, [1, 2])
    :added_run => add_run(client, "/determinations/1", 4)
    :determination_sign_off => sign(client, "/determinations/1", 9)
  }
}

// How many of each thing the database has. The runs' versions are added up.
fn stored() -> Map<Text, Int> {
  rows = test_db.rows("""
    select * from (values
      ('run', (select count(*) from run)),
      ('version', (select sum(version) from run)),
      ('reading', (select count(*) from reading)),
      ('sign-off', (select count(*) from sign_off)),
      ('amendment', (select count(*) from amendment)),
      ('determination', (select count(*) from determination)),
      ('member', (select count(*) from determination_run)),
      ('determination sign-off', (select count(*) from determination_sign_off))) counts
    """)
  Map.of(
    rows,
    row => (row[0] else panic("it has a name"), row[1]?.to_int() else panic("it's a count")),
  )
}

fn added_since(before: Map<Text, Int>) -> Text {
  var added = List<Text>()
  for name, count in stored() {
    if count != before[name] { added.push("{count - before[name]} {name}") }
  }

  added.join(", ")
}

test "a change that was answered is kept, and a retry makes it once, whatever failed" {
  set_time_limit(5m)
  change = each(Change.all)
  with_server(() => {
    client = change.prepare()
    before = stored()
    first = simulate(() => change.send(client))
    was_answered = first.end == :status(change.status)
    expect added_since(before) == change.adds or (stored() == before and not was_answered)

    again = change.send(client)
    expect again.status() == change.status and added_since(before) == change.adds
    if was_answered { expect again.body == first.body }
  })
}

// Amends runs 1 and 4, and signs the second off first if it's open.
fn change_the_runs_again() {
  open = admin().get("/runs/4")
  if open.json_at("sign_off") == "null" {
    expect sign(admin(), "/runs/4", open.int_at("version")).status() == 200
  }

  for run in ["/runs/1", "/runs/4"] {
    version = admin().get(run).int_at("version")
    expect amend(admin(), run, version, [marking("7")]).status() == 201
  }
}

test "a change is made once, and its retries get its reply, at once or for a day of later changes" {
  set_time_limit(2m)
  (change, at_once) = (each(Change.all), each(1, 3))
  with_server(() => {
    client = change.prepare()
    before = stored()
    var replies = tasks.map_index(at_once, _ => change.send(client))
    expect added_since(before) == change.adds

    change_the_runs_again()
    changed = stored()
    move_clock(23h)
    replies.push(change.send(client))
    expect replies.all(reply => reply.status() == change.status and reply.body == replies[0].body)

    move_clock(2h)
    if change.late_refusal is some(expected) {
      late = change.send(client)
      expect "{late.status()} {late.text_at("code")}" == expected
    }

    expect stored() == changed
  })
}

test "a key stands for one request of one account" {
  with_server(() => {
    change = Change.reading
    ann = change.prepare()
    before = stored()
    expect change.send(ann).status() == 201
    expect is_refused(add_reading(ann, "/runs/4", "11"), 409, "key_reused")
    expect change.send(with_key(add_account("bo"), "k")).status() == 404
    expect added_since(before) == change.adds
  })
}

// ## Readings

test "a retry doesn't record a reading twice, whatever failed" {
  set_time_limit(5m)
  with_server(() => {
    ann = add_account("ann")
    (path, keyed) = ("{run_with(ann)}/readings", with_key(ann, "k"))
    first = simulate(() => keyed.post(path, `{"ml":10}`))
    if first.end is :status(201) { expect test_db.rows("select 1 from reading").size == 2 }
    expect keyed.post(path, `{"ml":10}`).int_at("version") == 2
    expect test_db.rows("select 1 from reading").size == 2
  })
}

test "a reading that's resent days later, after a refill, isn't counted again" {
  with_server(() => {
    ann = add_account("Ann")
    _ = run_with(ann, "0")
    (keyed, reading) = (with_key(ann, "k"), `{"ml": 49, "version": 1}`)
    first = keyed.post("/runs/1/readings", reading)
    expect first.status() == 201 and first.int_at("version") == 2
    again = keyed.post("/runs/1/readings", reading)
    expect again.status() == 201 and again.body == first.body
    expect ann.post("/runs/1/readings", `{"kind":"refill","ml":0}`).status() == 201

    move_clock(48h)
    for client in [keyed, ann] {
      expect is_refused(client.post("/runs/1/readings", reading), 409, "stale")
    }

    run = ann.get("/runs/1")
    expect run.int_at("version") == 3 and run.json_at("results.delivered_ml") == "49.00"
  })
}

// After each new reading, it or an earlier one is sent again.
data Resend { which: u8, is_a_day_later: Bool, has_key: Bool }

// Readings alternate between 49 mL and a refill to 0, so that a repeat is often a valid reading.
test "a reading that names a version is recorded once, however it's resent" (resends: [Resend; 4]) {
  set_time_limit(2m)
  with_server(() => {
    ann = add_account("Ann")
    run = run_with(ann)
    var sent = List<(Text, Reply)>()
    for at, resend in resends {
      level = if at % 2 == 0 { `"ml":49` } else { `"kind":"refill","ml":0` }
      body = "\{{level},\"version\":{at + 1}}"
      reply = with_key(ann, "k{at}").post("{run}/readings", body)
      expect reply.status() == 201
      sent.push((body, reply))
      before = ann.get(run).body

      if resend.is_a_day_later { move_clock(25h) }
      which = Int(resend.which) % sent.size
      client = if resend.has_key { with_key(ann, "k{which}") } else { ann }
      again = client.post("{run}/readings", sent[which].0)
      if resend.has_key and not resends[which..at + 1].any(each => each.is_a_day_later) {
        expect again.status() == 201 and again.body == sent[which].1.body
      } else {
        expect is_refused(again, 409, "stale")
      }

      expect ann.get(run).body == before
    }
  })
}
