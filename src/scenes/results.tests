// A run's endpoint and concentration, as the server shows them.
import ../main
import ./lab { add_account, admin, with_server }
import ./replies { endpoint_of, run_rows }
import ./requests { add_reading, marked_past_8_2, refilled_curve, run_with, setup_json, sign }

with main

// ## The steepest step or the colour change

test "a pH curve that stopped early gives way to the colour change, even across a refill" {
  with_server(() => {
    (ann, points) = (add_account("Ann"), "0 pH 2.9, 1 pH 3.4, 10 pH 4.6")
    run = run_with(ann, points)
    expect endpoint_of(ann.get(run)) == "ph_curve 0.500 1 2 0.002000"
    expect endpoint_of(add_reading(ann, run, "25 marked")) == "indicator 25.000 3 4 0.100000"

    refilled = run_with(ann, "{points}, refill 0")
    expect endpoint_of(add_reading(ann, refilled, "5 marked")) == "indicator 15.000 4 5 0.060000"
  })
}

test "a curve decides if it goes as far as the colour change, or reaches its endpoint_ph" {
  with_server(() => {
    (ann, points) = (add_account("Ann"), "0 pH 3, 24.5 pH 5, 24.6 pH 10")
    expect endpoint_of(add_reading(ann, run_with(ann, points), "24.6 marked"))
      == "ph_curve 24.550 2 3 0.098200"

    run = run_with(ann, points)
    expect endpoint_of(add_reading(ann, run, "24.65 marked")) == "indicator 24.650 3 4 0.098600"
    expect endpoint_of(add_reading(ann, run, "30 pH 11")) == "ph_curve 24.550 2 3 0.098200"

    expect endpoint_of(
      add_reading(ann, run_with(ann, points, setup_json(endpoint_ph: "8.2")), "24.65 marked")
    ) == "set_ph 24.560 2 3 0.098240"

    wobbly = run_with(ann, "0 pH 3, 5 pH 3.5, 5.01 pH 3.56, 24 pH 5")
    expect endpoint_of(add_reading(ann, wobbly, "25 pH 10 marked")) == "ph_curve 5.005 2 3 0.020020"
  })
}

test "a pH that's read at a refill takes the curve as far as the colour change before it" {
  with_server(() => {
    ann = add_account("Ann")
    for (refill, expected) in [
      ("refill 0", "indicator 24.650 3 4 0.098600"),
      ("refill 0 pH 10.2", "ph_curve 24.550 2 3 0.098200"),
    ] {
      run = run_with(ann, "0 pH 3, 24.5 pH 5, 24.6 pH 10, 24.65 marked")
      expect endpoint_of(ann.get(run)) == "indicator 24.650 3 4 0.098600"
      expect endpoint_of(add_reading(ann, run, refill)) == expected
    }
  })
}

// ## A set pH

test "a setup's endpoint_ph decides the endpoint" {
  with_server(() => {
    ann = add_account("Ann")
    for (points, ph, expected) in [
      (refilled_curve, "8.2", "24.520 4 5 0.098080"),
      (refilled_curve, "5.6", "24.480 4 5 0.097920"),
      (refilled_curve, "3.05", "21.980 2 4 0.087920"),
      ("0 pH 8.1, 5 pH 5.0, 6 pH 4.0", "4.5", "5.500 2 3 0.022000"),
      ("0 pH 8.1, 5 pH 5.0, 6 pH 4.0", "5", "5.000 1 2 0.020000"),
      ("0 pH 8.1, 5 pH 5.0, 6 pH 4.0", "4", "6.000 2 3 0.024000"),
      ("0 pH 3, 0.05 pH 9", "6", "0.020 1 2 0.000080"),
      ("0 pH 3, 10 pH 8.4, 10.1 pH 8.0, 10.2 pH 9.0", "8.2", "9.630 1 2 0.038520"),
      ("0 pH 3, 10 pH 8.4, 10 pH 7.8, 10.2 pH 8.8", "8.2", "10.080 3 4 0.040320"),
      ("0 pH 7, 1 pH 7, 2 pH 9", "7", "1.000 2 3 0.004000"),
      ("0 pH -2, 50 pH 16", "-2", "0.000 1 2 0.000000"),
      ("0 pH -2, 50 pH 16", "16", "50.000 1 2 0.200000"),
    ] {
      run = run_with(ann, points, setup_json(endpoint_ph: ph))
      expect endpoint_of(ann.get(run)) == "set_ph {expected}"
    }
  })
}

test "the colour change decides only if the curve doesn't reach the endpoint_ph" {
  with_server(() => {
    (ann, setup) = (add_account("Ann"), setup_json(endpoint_ph: "8.2"))
    expect endpoint_of(ann.get(run_with(ann, "0, 24.55 marked", setup)))
      == "indicator 24.550 1 2 0.098200"
    expect endpoint_of(ann.get(run_with(ann, marked_past_8_2, setup)))
      == "set_ph 24.550 2 3 0.098200"
    expect endpoint_of(ann.get(run_with(ann, marked_past_8_2, setup_json(endpoint_ph: "10"))))
      == "indicator 24.600 2 3 0.098400"
    expect ann.get(run_with(ann, "0 pH 3, 10 pH 4", setup)).json_at("results")
      == `{"delivered_ml":10.00,"endpoint":null,"analyte_molarity":null}`
  })
}

// ## The concentration

test "a dilute result has four significant figures, in replies and the sheet" {
  with_server(() => {
    ann = add_account("Ann")
    for (ml, setup, expected) in [
      ("0.45", setup_json(sample_ml: "100", molarity: "0.0001"), "0.00000045"),
      ("1.25", setup_json(sample_ml: "100", molarity: "0.001"), "0.0000125"),
      ("1.25", setup_json(sample_ml: "100", molarity: "0.0125"), "0.0001562"),
      ("1.27", setup_json(sample_ml: "100", molarity: "0.0125"), "0.0001588"),
      ("1.00", setup_json(sample_ml: "30", molarity: "0.01"), "0.0003333"),
      ("1.00", setup_json(sample_ml: "30", molarity: "0.1"), "0.003333"),
      (
        "0.01",
        setup_json(sample_ml: "10000", molarity: "0.000001", titrant_moles: 20),
        "0.00000000000005",
      ),
    ] {
      run = run_with(ann, "0, {ml} marked", setup)
      expect ann.get(run).json_at("results.analyte_molarity") == expected
      expect sign(admin(), run, 2).json_at("results.analyte_molarity") == expected
      expect ann.get(run).json_at("results.analyte_molarity") == expected
      expect run_rows(ann, "analyte_molarity").last() == expected
    }
  })
}
