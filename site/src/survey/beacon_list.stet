// The table of beacons, for the surveyor's sheets and for a spreadsheet.
import csv
import fields
import ../plan/datum { Datum }
import ./beacons { Beacon, Beacons }

pub data BeaconRow { name: Text, first: Text, second: Text, plots: Text }
pub BeaconRow is fields.Fields

pub fn beacon_rows(beacons: Beacons, datum: Datum) -> List<BeaconRow> {
  claim result.size == beacons.all.size
  claim every i, row in result {
    row.name == beacons.all[i].name
      and (row.first, row.second) == datum.position(beacons.all[i].mark.place())
  }

  beacons.all.map(beacon => {
    (first, second) = datum.position(beacon.mark.place())
    plots = plots_at(beacons, beacon).map(number => "{number}").join(" ")
    BeaconRow { name: beacon.name, first, second, plots }
  })
}

// The numbers of the plots that have a beacon as a corner.
fn plots_at(beacons: Beacons, beacon: Beacon) -> List<Int> {
  claim every number: Int {
    result.has(number)
      == (1 <= number <= beacons.plots.size and beacons.plots[number - 1].has(beacon))
  }

  var numbers = List<Int>()
  for i, outline in beacons.plots {
    if outline.has(beacon) { numbers.push(i + 1) }
  }

  numbers
}

// Excel needs the byte-order mark to read the text as UTF-8.
pub fn beacon_csv(beacons: Beacons, datum: Datum) -> Text {
  var sheet = csv.Writer.for_people(',')
  sheet.write_row(["Beacon", datum.notation.headings.0, datum.notation.headings.1, "Plots"])
  for row in beacon_rows(beacons, datum) {
    sheet.write_row([row.name, row.first, row.second, row.plots])
  }

  "\u{feff}{sheet.take_text()}"
}
