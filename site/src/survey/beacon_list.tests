import ../geometry/point { point }
import ../layout/draft { Draft }
import ../plan/corner_list { read_corners }
import ../plan/datum { Notation }
import ../plan/plan { Plan }
import ../testing/plans { high_street, with_an_island }

fn lines(plan: Plan) -> List<Text> {
  text = beacon_csv(Beacons(Draft(plan)), plan.datum)
  rows = csv.rows(text, ',') catch _ { panic("it's a CSV file") }
  rows.map(cells => cells.join(","))
}

// The usual entrance and road, in a field that's entered in its own coordinates.
fn entered(text: Str, notation: Notation) -> Plan {
  list = read_corners(text, notation) catch _ { panic("those are corners") }
  Plan { ..high_street(50), corners: list.corners, datum: list.datum }
}

test "each beacon is listed once, with its plots" {
  rows = lines(high_street(50))
  expect rows.size == 53 and rows[..2] == ["Beacon,East (m),North (m),Plots", "C1,0.00,0.00,"]
  expect rows[5..8] == ["B1,0.00,54.50,1", "B2,0.00,89.50,1", "B3,12.86,89.50,1 2"]
  expect rows[1..].map(row => "{row.cut(',').0}")
    == List.filled_by(4, i => "C{i + 1}") + List.filled_by(48, i => "B{i + 1}")
}

test "a plot isn't listed for a beacon on its straight side, and the water point never is" {
  rows = lines(Plan { ..high_street(50), water_point: point(20, 60.5) })
  expect rows[11] == "B7,21.86,66.50,2" and rows[55] == "B51,14.00,54.50,"
}

test "a plot is listed for the corners of the land that it leaves out" {
  expect lines(with_an_island())[4..8]
    == ["C4,0.00,44.00,1", "B1,0.00,9.00,1", "B2,60.00,9.00,1", "B3,24.00,20.00,1"]
}

test "northings come before eastings" {
  corners = "9837400 272100\n9837400 272250\n9837500 272250\n9837500 272100"
  rows = lines(entered(corners, :north_east))
  expect rows[0] == "Beacon,Northing (m),Easting (m),Plots"
  expect rows[7] == "B3,9837489.50,272112.86,1 2"
}

test "a southern latitude is a plain number" {
  corners = "-1.47000, 36.95000\n-1.47000, 36.95135\n-1.46910, 36.95135\n-1.46910, 36.95000"
  rows = lines(entered(corners, :gps))
  expect rows[0] == "Beacon,Latitude (°),Longitude (°),Plots"
  expect rows[3] == "C3,-1.4691000,36.9513500,"
  expect rows[5] == "B1,-1.4695071,36.9500000,1" and rows[8] == "B4,-1.4695071,36.9501156,1 2"
}
