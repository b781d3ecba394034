// The land that's set aside for everyone.
import ../geometry/band { band, lengthened, mitre }
import ../geometry/point { point }
import ../geometry/polygon { Polygon }
import ../geometry/segment { chain }
import ../plan/plan { Plan, to_float }

// One band for each reach of the stream. They overlap at the bends.
pub fn stream_bands(plan: Plan) -> List<Polygon> {
  width = 2.0 * to_float(plan.bank_width)
  reaches = chain(plan.stream).filter(reach => reach.length() > 0.01)
  List.filled_by(reaches.size, i => {
    before = if i > 0 { mitre(reaches[i - 1], reaches[i], width) } else { width / 2.0 }
    after = if i + 1 < reaches.size {
      mitre(reaches[i], reaches[i + 1], width)
    } else {
      width / 2.0
    }

    band(lengthened(reaches[i], before, after), width)
  })
}

// The square is turned to face the nearest road, so that the plots beside it have straight sides.
pub fn water_point_square(plan: Plan) -> Polygon? {
  middle = try plan.water_point
  nearest = plan.roads.min_by(road => road.centre_line().distance_to(middle))
  heading = nearest?.centre_line().direction() else point(1, 0)
  size = to_float(plan.water_point_size)
  Polygon.rectangle(middle, heading, size, size)
}
