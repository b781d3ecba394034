import ../plan/plan { Plan }
import ../testing/plans { oblong, road }
import ../testing/readings { stretches_in }
import ../testing/shapes { points }

test "a stub is measured up to every side that cuts it off" {
  corners = points([(0, 6), (6, 0), (70, 0), (70, 70), (0, 70)])
  for (north, leads_on) in [(12.5, false), (13.0, true)] {
    stretches = stretches_in(Plan { ..oblong([road((6.5, 0), (6.5, north))]), corners })
    expect stretches[0].is_stub() == not leads_on
  }
}
