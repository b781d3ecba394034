// Which stretches of road can be reached from the entrance. Stretches are known by their positions.

// Whether one stretch starts at the entrance, and which others can be driven onto from it.
pub data Joins { is_at_entrance: Bool, leads_to: List<Size> }

// The stretches that someone drives along from the entrance, in order.
pub type Route = List<Size>

pub spec fn is_way_in(joins: [Joins], route: [Size], stretch: Int) -> Bool {
  route.size > 0
    and route[route.size - 1] == stretch
    and (every step in route { step < joins.size })
    and joins[route[0]].is_at_entrance
    and every i in 1..route.size { joins[route[i - 1]].leads_to.has(route[i]) }
}

pub type Network { pub readonly joins: List<Joins>, pub readonly routes: List<Route?> }
  claim is_sound(@joins, @routes)
  claim is_complete(@joins, @routes)

// Each route really does go from the entrance to its stretch, and a stretch at the entrance has
// one.
spec fn is_sound(joins: [Joins], routes: [Route?]) -> Bool {
  routes.size == joins.size and every stretch, found in routes {
    if found is some(route) {
      is_way_in(joins, route, stretch)
    } else {
      not joins[stretch].is_at_entrance
    }
  }
}

// There's no turn from a stretch that has a route onto one that hasn't.
spec fn is_complete(joins: [Joins], routes: [Route?]) -> Bool {
  routes.size == joins.size and every from in 0..joins.size {
    every to in 0..joins.size {
      if routes[from] is not none and joins[from].leads_to.has(to) { routes[to] is not none }
    }
  }
}

pub fn Network.new(joins: List<Joins>) -> Network {
  claim result.joins == joins

  var routes = List<Route?>()
  for stretch, each in joins {
    routes.push(if each.is_at_entrance { [stretch] } else { none })
  }

  while next_turn(joins, routes) is some((from, to)) {
    route = routes[from] else panic("a turn is from a stretch that has been reached")
    routes[to] = route + [to]
  }

  Network { joins, routes }
}

// A turn from a stretch that has been reached onto one that hasn't.
fn next_turn(joins: [Joins], routes: [Route?]) -> (Size, Size)? {
  require routes.size == joins.size
  claim if result is some((from, to)) {
    from < joins.size and to < joins.size and joins[from].leads_to.has(to)
  } else {
    is_complete(joins, routes)
  }

  for from, each in joins {
    if routes[from] is none { continue }
    for to in 0..joins.size {
      if routes[to] is none and each.leads_to.has(to) { return (from, to) }
    }
  }

  none
}

pub fn Network.reaches(self, stretch: Int) -> Bool { @routes.get(stretch) is some(some(_)) }

// Any stretch that has a way in, however roundabout, is one that the network reaches.
pub proof fn misses_no_way_in(network: Network, route: [Size], stretch: Int) {
  require is_way_in(network.joins, route, stretch)
  claim network.reaches(stretch)

  if route.size > 1 {
    misses_no_way_in(network, route[..route.size - 1], route[route.size - 2])
  }
}
