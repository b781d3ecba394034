// The land that's set aside for everyone.
import ../geometry/band { band, lengthened, mitre }
import ../geometry/point { Point, point }
import ../geometry/polygon { Polygon }
import ../geometry/region { Region }
import ../geometry/segment { chain }
import ../plan/plan { Plan, Road, to_float }
import ../roads/paving { Paving }

// One band for each reach of the stream. They overlap at the bends.
pub fn stream_bands(plan: Plan) -> List<Polygon> {
  width = 2.0 * to_float(plan.bank_width)
  reaches = chain(plan.stream).filter(reach => reach.length() > 0.01)
  List.filled_by(reaches.size, i => {
    before = if i > 0 { mitre(reaches[i - 1], reaches[i], width) } else { width / 2.0 }
    after = if i + 1 < reaches.size {
      mitre(reaches[i], reaches[i + 1], width)
    } else {
      width / 2.0
    }

    band(lengthened(reaches[i], before, after), width)
  })
}

// The square metres of the stream's banks that are under some pavings, which may overlap.
pub fn bank_under(pavings: [Paving], plan: Plan) -> F64 {
  var paved = Region {}
  for paving in pavings {
    paved.parts += (copy paving.surface).minus(paved.parts).parts
  }

  paved.area() - paved.minus(stream_bands(plan)).area()
}

// A water point that's put on a road, or this many metres from it, is meant to be beside it.
const roadside = 3.0

// The square is turned to face the nearest road, so that the plots beside it have straight sides.
pub fn water_point_square(plan: Plan) -> Polygon? {
  spot = try plan.water_point
  size = to_float(plan.water_point_size)
  road = plan.roads.min_by(each => each.centre_line().distance_to(spot))
    else return Polygon.rectangle(spot, point(1, 0), size, size)
  Polygon.rectangle(settled_by(road, spot, size), road.centre_line().direction(), size, size)
}

fn settled_by(road: Road, spot: Point, size: F64) -> Point {
  line = road.centre_line()
  (along, leftward) = (line.along(spot), line.leftward(spot))
  flush = (to_float(road.width) + size) / 2.0
  if along < 0.0 or along > line.length() or leftward.abs() > flush + roadside { return spot }
  line.point_at(along) + line.direction().turned_left() * flush.copysign(leftward)
}
