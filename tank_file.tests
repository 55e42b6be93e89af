import ./samples { sample_tank }

fn refusal(part: Str, replacement: Str) -> Text {
  _ = parse(sample_tank.replace(part, replacement)) catch e { return e.message }
  "accepted"
}

test "a tank file gives the chart, the pumps and the error bounds" {
  tank = parse(sample_tank.replace(`"drift_percent": 0`, `"drift_percent": 0.25`))
  expect tank.chart.rows == [Row { depth: 0, volume: 0 }, Row { depth: 2000, volume: 20_000 }]
  expect tank.chart.curve == 0 and tank.dip_error == 2
  expect tank.delivery_error == Tolerance { percent: 0.1 }
  diesel = Pump { name: "diesel", top_flow: 10, rollover: 100_000, drift: 0.25 }
  expect tank.pumps == [PumpSetup { pump: diesel, reading_error: 0.5 }]
}

test "the curve may be left out, but no error bound may" {
  expect parse(sample_tank.replace(`"chart_curve": 0,`, "")).chart.curve is none
  expect refusal(`"dip_error": 2,`, "") == `"dip_error": is needed`
  expect refusal(`"percent"`, `"per_cent"`)
    == `"delivery_error": line 6: per_cent isn't allowed here. Did you mean percent?`
}

test "a number that's out of range or too fine is refused" {
  expect refusal("100000", "0") == `"pumps[0].rollover": must be more than 0`
  expect refusal(`"dip_error": 2`, `"dip_error": -2`) == `"dip_error": must be 0 to 1000000`
  expect refusal("0.5", "0.0005")
    == `"pumps[0].reading_error": must have at most 3 digits after the point`
}

test "a chart out of order and a pump's name used twice are refused" {
  expect refusal("[2000, 20000]", "[0, 20000]")
    == "row 2 of the chart must be deeper than the row before it, and hold no less"
  twin = `{"name": "diesel ", "top_flow": 1, "rollover": 1, "drift_percent": 0, "reading_error": 0}`
  expect refusal("0.5}", "0.5}, " + twin) == "each pump needs a name of its own"
}
