// Accounts, and the tokens that sign them in.
import server/scenarios { anonymous, kill, start }
import ../main { admin_token }
import ./lab { add_account, admin, with_server, with_token }
import ./replies { is_refused }
import ./requests { new_run_json }

with main

test "only the admin hands out tokens, and a new token ends the last one" {
  with_server(() => {
    (ann, ida) = (add_account("ann"), add_account("ida", :instructor))
    expect ann.post("/runs", new_run_json()).status() == 201
    expect anonymous().post("/runs", new_run_json()).status() == 401
    for client in [ann, ida] {
      expect client.post("/accounts", `{"name":"eve","role":"instructor"}`).status() == 403
      expect client.post("/accounts/2/token", "").status() == 403
    }

    expect admin().post("/accounts/2/token", "").status() == 201
    expect ann.post("/runs", new_run_json()).status() == 401
  })
}

test "only the admin lists the accounts, a page at a time, and sees no token" {
  with_server(() => {
    (ann, ida) = (add_account("Ann"), add_account("Ida", :instructor))
    first_two = `{"id":1,"name":"admin","role":"instructor"},{"id":2,"name":"Ann","role":"analyst"}`
    third = `{"id":3,"name":"Ida","role":"instructor"}`

    // Postgres moves a row that's updated, so Ann's is no longer stored before Ida's.
    new_ann = with_token("Ann", admin().post("/accounts/2/token", "").text_at("token"))
    expect admin().get("/accounts").json_at("items") == "[{first_two},{third}]"
    page = admin().get("/accounts?limit=2")
    expect page.json_at("items") == "[{first_two}]"
    expect admin().get("/accounts?limit=2&after={page.text_at("next")}").json_at("items")
      == "[{third}]"

    for (client, status) in [(new_ann, 403), (ida, 403), (ann, 401), (anonymous(), 401)] {
      refusal = client.get("/accounts")
      expect refusal.status() == status
      expect refusal.body == client.post("/accounts", `{"name":"eve","role":"analyst"}`).body
    }
  })
}

fn restart_with_admin_token(token: Str) {
  kill()
  Keys.put("ADMIN_TOKEN", token.bytes)
  start([])
}

test "once ADMIN_TOKEN is changed, whoever had the last one is no longer the admin" {
  with_server(() => {
    expect is_refused(admin().post("/accounts/1/token", ""), 403, "admin_token")
    restart_with_admin_token("a token that hasn't leaked")
    expect admin().get("/runs").status() == 401
  })
}

type AccountId = Int where 1 <= it <= 3
type Renewal = by_route(AccountId) | by_setting
type Renewals = List<Renewal> where it.size <= 6

test "only an account's newest token signs it in" (renewals: Renewals) {
  set_time_limit(2m)
  with_server(() => {
    (_, _) = (add_account("ann"), add_account("ida", :instructor))
    var newest = Map.of_pairs([(1, copy admin_token)]), given: List<Text> = [admin_token]
    for at, renewal in renewals {
      (id, token) = match renewal {
        :by_route(account) => {
          reply = with_token("admin", newest[1]).post("/accounts/{account}/token", "")
          if account == 1 and reply.status() == 403 { continue }
          (account, reply.text_at("token"))
        }
        :by_setting => {
          setting = "the admin's token number {at}"
          restart_with_admin_token(setting)
          (1, setting)
        }
      }

      newest[id] = token
      given.push(token)
      for each_token in given {
        expected = if newest.values().has(each_token) { 200 } else { 401 }
        expect with_token("holder", each_token).get("/runs").status() == expected
      }
    }
  })
}
