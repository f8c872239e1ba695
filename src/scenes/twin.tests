// Keeps a run in memory in step with one on the server, for the tests that compare them.
import error
import json
import server/scenarios { Reply, TestClient }
import ../actor { Actor }
import ../burette { Reading }
import ../correction { SentForOpenRun }
import ../run { Run }
import ../setup { Setup }
import ./lab { add_account }
import ./requests { amend, approve, correct, sign }

// Someone as the server knows them, and as a run in memory does.
pub data Caller { client: TestClient, actor: Actor }

// Adds the accounts of an analyst and an instructor, which have to be the first.
pub fn ann_and_ida() -> (Caller, Caller) {
  ann = Actor { id: 2, is_instructor: false, now: Moment.epoch() }
  ida = Actor { ..ann, id: 3, is_instructor: true }
  (
    Caller { client: add_account("Ann"), actor: ann },
    Caller { client: add_account("Ida", :instructor), actor: ida },
  )
}

// A run in memory, and the path of the same run on the server. Each change is made to both.
pub data Twin { path: Text, model: Run }

pub fn Twin.record(edit self, by: Caller, reading: Reading) {
  reply = by.client.post("{@path}/readings", json.encode(reading))
  @expect_same(reply, run => run.record(by.actor, none, reading))
}

// Corrects the run if it's open, and otherwise amends it.
pub fn Twin.mend(edit self, by: Caller, version: Int, corrections: SentForOpenRun) {
  sent = corrections.map(each => json.encode(each))
  if @model.sign_off is none {
    reply = correct(by.client, @path, version, sent)
    @expect_same(reply, run => run.correct(by.actor, version, corrections))
  } else {
    reply = amend(by.client, @path, version, sent, "Misread")
    @expect_same(reply, run => run.amend(by.actor, version, "Misread", corrections))
  }
}

pub fn Twin.sign(edit self, by: Caller) {
  version = @model.version
  @expect_same(sign(by.client, @path, version), run => run.sign(by.actor, version))
}

pub fn Twin.approve(edit self, by: Caller) {
  version = @model.version
  reply = approve(by.client, @path, version, "Checked")
  @expect_same(reply, run => run.amend(by.actor, version, "Checked", []))
}

// Makes a change to the model, and expects the server's reply to agree with how that went.
fn Twin.expect_same(edit self, reply: Reply, change: fn(edit Run) fails error.Error) {
  var changed = copy @model
  change(edit changed) catch refusal {
    expect reply.status() == refusal.status
    return
  }

  if would_store_nul(changed) {
    expect reply.status() == 400
    return
  }

  @model = Run { ..changed, version: changed.version + 1 }
  expect reply.status() is 200 | 201 and reply.int_at("version") == @model.version
  expect reply.json_at("results") == json.encode(@model.latest_results())
}

// Postgres can't keep that character, so the server refuses it.
fn would_store_nul(run: Run) -> Bool {
  has_nul(run.titration.setup) or run.amendments.any(amendment => {
    amendment.corrections.any(each => each is :replace_setup(new) and has_nul(new.setup))
  })
}

fn has_nul(setup: Setup) -> Bool { "{setup.sample}{setup.analyte}{setup.titrant}".has(0) }
