// The sheet of signed-off runs.
import server/scenarios { move_clock }
import ../main
import ./lab { add_account, admin, with_server }
import ./replies { run_rows }
import ./requests { amend, marking, replacing_setup, run_with, setup_json, sign }

with main

// ## Its rows

test "the sheet has a row for each sign-off and each amendment" {
  with_server(() => {
    (ann, bo, ida) = (add_account("ann"), add_account("bo"), add_account("ida", :instructor))
    (anns, bos) = (run_with(ann, "0.5, 10.5 marked"), run_with(bo))
    _ = run_with(ann)
    expect sign(ida, anns, 2).status() == 200 and sign(ida, bos, 1).status() == 200
    expect amend(ann, anns, 3, [marking("13")]).status() == 201
    renamed = replacing_setup(setup_json("Flask 2"))
    expect amend(ida, anns, 4, [renamed], "Mislabelled").status() == 201

    expect run_rows(ida, "run amendment is_latest analyst sample entered_by reason") == [
      "1 0 false ann Flask 1 ida ",
      "1 1 false ann Flask 1 ann Misread",
      "1 2 true ann Flask 2 ida Mislabelled",
      "2 0 true bo Flask 1 ida ",
    ]
    expect run_rows(ida, "delivered_ml endpoint_method endpoint_ml analyte_molarity") == [
      "10.00 indicator 10.000 0.040000",
      "12.50 indicator 12.500 0.050000",
      "12.50 indicator 12.500 0.050000",
      "0.00   ",
    ]
    expect run_rows(bo, "run") == ["2"]
  })
}

test "a spreadsheet won't run a sample's name as a formula" {
  with_server(() => {
    expect sign(admin(), run_with(add_account("ann"), setup: setup_json(`=SUM(1,"2")`)), 1).status()
      == 200
    expect run_rows(admin(), "sample") == [`'=SUM(1,"2")`]
  })
}

// ## Its days

// The clock starts on 2027-03-01.
test "the sheet can be limited to the days of signing" {
  with_server(() => {
    expect sign(admin(), run_with(add_account("ann")), 1).status() == 200
    expect run_rows(admin(), "run", "?from=2027-03-01&through=2027-03-01") == ["1"]
    expect run_rows(admin(), "run", "?from=2027-03-02").is_empty()
    expect run_rows(admin(), "run", "?through=2027-02-28").is_empty()
  })
}

test "a run's rows go by the days that it was signed or amended, and not started" {
  with_server(() => {
    ann = add_account("ann")
    (first, second) = (run_with(ann, "0.5, 10"), run_with(ann, "0.5, 10"))
    move_clock(38h + 59m)  // to a minute before the end of 2 March
    expect sign(admin(), first, 2).status() == 200
    move_clock(2m)
    expect sign(admin(), second, 2).status() == 200
      and amend(ann, first, 3, [marking("11")]).status() == 201
    move_clock(24h)
    expect amend(ann, first, 4, [marking("12")]).status() == 201

    firsts: List<Text> = ["1 0 false", "1 1 false", "1 2 true"]
    seconds: List<Text> = ["2 0 true"]
    for (query, expected) in [
      ("?through=2027-03-01", List<Text>()),
      ("?through=2027-03-02", firsts),
      ("?from=2027-03-02&through=2027-03-02", firsts),
      ("?from=2027-03-02&through=2027-03-03", firsts + seconds),
      ("?from=2027-03-03", firsts + seconds),
      ("?from=2027-03-04", firsts),
      ("?from=2027-03-05", List<Text>()),
      ("?from=2027-03-03&through=2027-03-02", List<Text>()),
    ] {
      expect run_rows(ann, "run amendment is_latest", query) == expected
    }

    expect run_rows(ann, "entered_at").map(time => copy time[..10])
      == ["2027-03-02", "2027-03-03", "2027-03-04", "2027-03-03"]
  })
}

test "a day's sheet has that day's amendment to an older run" {
  with_server(() => {
    ann = add_account("Ann")
    run = run_with(ann, "0, 24.50 marked")
    expect sign(admin(), run, 2).status() == 200
    move_clock(48h)
    expect amend(ann, run, 3, [marking("25")]).status() == 201

    both: List<Text> = ["0", "1"]
    for (query, expected) in [
      ("?from=2027-03-03&through=2027-03-03", both),
      ("?from=2027-03-01&through=2027-03-01", both),
      ("?from=2027-03-02&through=2027-03-02", List<Text>()),
      ("?from=2027-03-04", List<Text>()),
      ("?from=2027-03-01&through=2027-03-03", both),
    ] {
      expect run_rows(ann, "amendment", query) == expected
    }
  })
}

type RunNumber = Int where 1 <= it <= 2
type DayOfMarch = Int where 1 <= it <= 9

// The clock starts at 9:00, so 15 hours is to midnight.
table Gap     | hours: Int {
  no_gap      | 0
  an_hour     | 1
  to_midnight | 15
  a_day       | 24
  two_days    | 48
}

// A run's first entry is its sign-off, and the rest are amendments.
data Entered { run: RunNumber, after: Gap }

test "a sheet has every row of the runs that were signed or amended on its days, and no others" (
  diary: [Entered; 4],
  from: DayOfMarch?,
  through: DayOfMarch?,
) {
  set_time_limit(2m)
  with_server(() => {
    ann = add_account("Ann")
    runs = [run_with(ann, "0, 10 marked"), run_with(ann, "0, 10 marked")]
    var days = List.filled(2, List<Int>()), hour = 9
    for entered in diary {
      move_clock(1h * entered.after.hours)
      hour += entered.after.hours
      (run, earlier) = (runs[entered.run - 1], days[entered.run - 1].size)
      reply = if earlier == 0 {
        sign(admin(), run, 2)
      } else {
        amend(ann, run, 2 + earlier, [marking("11")])
      }

      expect reply.status() is 200 | 201
      days[entered.run - 1].push(1 + hour / 24)
    }

    var periods: List<(Int?, Int?)> = [(from, through)]
    for day in 1..=min(2 + hour / 24, 9) { periods.extend([(day, day), (day, none), (none, day)]) }
    for (first, last) in periods {
      var query = "?", expected = List<Text>()
      if first is some(day) { query.add("from=2027-03-0{day}&") }
      if last is some(day) { query.add("through=2027-03-0{day}") }
      for at, entries in days {
        if not entries.any(day => (first else day) <= day <= (last else day)) { continue }
        for n in 0..entries.size { expected.push("{at + 1} {n} {n == entries.size - 1}") }
      }

      expect run_rows(ann, "run amendment is_latest", query) == expected
    }
  })
}
