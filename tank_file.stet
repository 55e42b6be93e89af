// Reads the JSON file that describes a tank, its pumps and the usual error in each measurement.
pub module

import json { Json }
import ./amounts { Litres, Millimetres, Percent, Tolerance }
import ./chart { Chart, Row }
import ./pump { Pump, Rollover }

pub data PumpSetup { pump: Pump, reading_error: Litres }

pub data Tank {
  chart: Chart,
  dip_error: Millimetres,
  delivery_error: Tolerance,
  pumps: List<PumpSetup>,
}

pub data BadTank { message: Text }

// Every error bound has to be given. One that was taken as 0 would raise false alarms.
data TankJson is Json {
  chart: List<(Millimetres, Litres)>,
  chart_error: ToleranceJson,
  chart_curve: Litres?,
  dip_error: Millimetres,
  delivery_error: ToleranceJson,
  pumps: List<PumpJson>,
}

data ToleranceJson is Json { litres: Litres = 0, percent: Percent = 0 }

data PumpJson is Json {
  name: Text,
  top_flow: Litres,
  rollover: Rollover,
  drift_percent: Percent,
  reading_error: Litres,
}

fn ToleranceJson.tolerance(self) -> Tolerance { Tolerance { litres: @litres, percent: @percent } }

pub fn parse(source: [u8]) -> Tank fails BadTank {
  file = json.decode_strict<TankJson>(source) catch e { fail BadTank { message: "{e}" } }
  rows = file.chart.map(((depth, volume)) => Row { depth, volume })
  tank_chart = Chart.new(rows, file.chart_error.tolerance(), file.chart_curve) catch e {
    fail BadTank { message: "{e}" }
  }

  var pumps = List<PumpSetup>()
  for given in file.pumps {
    name = given.name.trim()
    if name.is_empty() or pumps.any(setup => setup.pump.name == name) {
      fail BadTank { message: "each pump needs a name of its own" }
    }

    pumps.push(PumpSetup {
      pump: Pump {
        name,
        top_flow: given.top_flow,
        rollover: given.rollover,
        drift: given.drift_percent,
      },
      reading_error: given.reading_error,
    })
  }

  Tank {
    chart: tank_chart,
    dip_error: file.dip_error,
    delivery_error: file.delivery_error.tolerance(),
    pumps,
  }
}
