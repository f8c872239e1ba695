// The query parameters of the lists and sheets.
import server/scenarios { anonymous }
import ../main
import ./lab { add_account, admin, with_server }
import ./replies { columns_of, is_bad_field }
import ./requests { determine, replicates, sign_runs }

with main

test "a list or a sheet refuses a query parameter that it doesn't take, and names it" {
  with_server(() => {
    for (path, name) in [
      ("/results.csv?to=2020-01-01", "to"),
      ("/results.csv?from=2020-01-01&limit=1", "limit"),
      ("/determinations.csv?form=2027-01-08", "form"),
      ("/runs?signedoff=true", "signedoff"),
      ("/determinations?analyst=2", "analyst"),
      ("/accounts?limt=1", "limt"),
    ] {
      expect is_bad_field(admin().get(path), name)
    }

    expect anonymous().get("/runs?signedoff=true").status() == 401
    expect add_account("Ida", :instructor).get("/accounts?limt=1").status() == 403
  })
}

test "a known parameter's bad value is named first, and then the first unknown parameter" {
  with_server(() => {
    expect is_bad_field(admin().get("/runs?b=1&a=1"), "b")
    expect is_bad_field(admin().get("/runs?a=1&signed_off=x"), "signed_off")
    expect is_bad_field(admin().get("/results.csv?to=1&from=x"), "from")
  })
}

test "other routes ignore their query" {
  with_server(() => {
    expect determine(admin(), replicates(admin(), "24.50")).status() == 201
    for path in ["/runs/1", "/determinations/1", "/healthz"] {
      expect admin().get("{path}?x=1").status() == 200
    }
  })
}

test "a list or a sheet takes its own query parameters, however they're encoded" {
  with_server(() => {
    sign_runs(admin(), replicates(add_account("Ann"), "24.50 24.55"))
    path = "/runs?analyst_id=2&signed_off=true&limit=1"
    first = admin().get(path)
    expect first.status() == 200 and first.int_at("items.0.id") == 1
    second = admin().get("{path}&after={first.text_at("next")}")
    expect second.status() == 200 and second.int_at("items.0.id") == 2

    for query in ["?from=2020-01-01&through=2020-01-01", "?&%74hrough=2020-01-01&from="] {
      download = admin().get("/results.csv{query}")
      expect download.status() == 200 and columns_of(download, "run").is_empty()
    }
  })
}

table parameters_of(path: Str) -> Str {
  "/accounts"                             => "limit after"
  "/runs" or "/determinations"            => "analyst_id signed_off limit after"
  "/results.csv" or "/determinations.csv" => "from through"
  else                                    => ""
}

type ParameterName = Text where 1 <= it.size <= 40

// An empty value suits every other parameter.
fn with_value(name: Str) -> Text {
  if name == "limit" { "limit=1" } else { "{name}=" }
}

// This finds the routes by itself, so it covers a list or a sheet that's added later.
test "every list and sheet takes just its own query parameters" (drawn: ParameterName) {
  set_time_limit(2m)
  with_server(() => {
    names: List<Text> = [
      "analyst_id",
      "signed_off",
      "limit",
      "after",
      "from",
      "through",
      "From",
      "analyst-id",
      "limit[]",
      "after ",
      drawn,
    ]
    for (method, path) in scenarios.served_routes() {
      if method != "GET" or path.contains(":") or path == "/healthz" { continue }
      taken = parameters_of(path).words().list()
      for name in names {
        if taken.has(name) {
          expect admin().get("{path}?{with_value(name)}").status() == 200
          continue
        }

        sent = name.percent_encode()
        for query in ["{sent}=1", "{with_value(taken.first() else sent)}&{sent}"] {
          expect is_bad_field(admin().get("{path}?{query}"), name)
        }
      }
    }
  })
}
