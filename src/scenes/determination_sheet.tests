// The sheet of signed-off determinations.
import csv
import json
import server/scenarios { move_clock }
import ../main
import ./lab { add_account, admin, with_server }
import ./replies { determination_rows, run_rows, text_of }
import ./requests {
  amend, approve, determine, ready_to_sign, replicates, setup_json, sign, sign_runs,
  with_smaller_sample,
}

with main

test "the determinations' sheet has each sign-off as it was signed" {
  with_server(() => {
    (ann, ida) = (add_account("Ann"), add_account("Ida", :instructor))
    runs = replicates(ann, "24.55 30 24.50 0.55", setup_json("=River"))
    sign_runs(ida, runs)
    expect determine(ann, [3, 2, 1], blank: 4, tolerance_ml: "0.2").status() == 201
    expect determination_rows(ann, "determination").is_empty()
    expect sign(ida, "/determinations/1", 12).status() == 200
    expect amend(ann, "/runs/3", 3, [with_smaller_sample()]).status() == 201

    signed_at = ann.get("/determinations/1").text_at("sign_offs.0.signed_at")
    rows = csv.rows(text_of(ida.get("/determinations.csv")), ',')
    expect rows.map(row => row.join(",")) == [
      "determination,is_current,analyst,sample,analyte,runs,used,tolerance_ml,blank_ml,mean_ml,"
        + "analyte_molarity,rsd_percent,signed_by,signed_at",
      "1,false,Ann,'=River,HCl,3 2 1,3 1,0.20,0.550,24.525,0.095900,0.15,Ida,{signed_at}",
    ]
  })
}

test "both sheets put a ' before a name that a spreadsheet would change, and not before ids" {
  (sample, in_sheet) = each(("3-4", "'3-4"), ("12", "12"), ("Batch 7", "Batch 7"))
  with_server(() => {
    (analyst, ida) = (add_account("007"), add_account("=Ida", :instructor))
    runs = replicates(analyst, "24.50 24.55", setup_json(sample, analyte: sample))
    sign_runs(ida, runs)
    expect determine(analyst, runs).status() == 201
    expect sign(ida, "/determinations/1", 6).status() == 200

    names = "'007 {in_sheet} {in_sheet} '=Ida"
    expect run_rows(ida, "analyst sample analyte entered_by") == [names, names]
    expect determination_rows(ida, "analyst sample analyte signed_by") == [names]
    expect determination_rows(ida, "runs used") == ["1 2 1 2"]
    for path in ["/runs", "/runs/1", "/determinations", "/determinations/1"] {
      shown = ida.get(path).body
      expect shown.contains(`"007"`) and shown.contains(json.quote(sample)) and not shown.has('\'')
    }
  })
}

test "the determinations' sheet has every row of those that were signed on one of its days" {
  with_server(() => {
    ann = add_account("Ann")
    (first, second) = (ready_to_sign(ann), ready_to_sign(ann))
    move_clock(38h + 59m)  // to a minute before the end of 2 March
    expect sign(admin(), second, 9).status() == 200
    move_clock(2m)
    expect sign(admin(), first, 9).status() == 200
    move_clock(24h)
    expect approve(admin(), "/runs/4", 3).status() == 201
    move_clock(24h)
    expect sign(admin(), second, 10).status() == 200

    firsts: List<Text> = ["1 true"]
    seconds: List<Text> = ["2 false", "2 true"]
    for (query, expected) in [
      ("", firsts + seconds),
      ("?through=2027-03-01", List<Text>()),
      ("?through=2027-03-02", seconds),
      ("?from=2027-03-03&through=2027-03-03", firsts),
      ("?from=2027-03-03", firsts + seconds),
      ("?from=2027-03-04&through=2027-03-04", List<Text>()),
      ("?from=2027-03-05", seconds),
      ("?from=2027-03-06", List<Text>()),
    ] {
      expect determination_rows(ann, "determination is_current", query) == expected
    }
  })
}
