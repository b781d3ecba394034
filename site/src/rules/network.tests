fn inland(leads_to: List<Size>) -> Joins { Joins { is_at_entrance: false, leads_to } }

test "a route follows the joins from the entrance, and an island has none" {
  gate = Joins { is_at_entrance: true, leads_to: [3] }
  network = Network([inland([3]), gate, inland([4]), inland([0, 1]), inland([2])])
  expect network.routes == [[1, 3, 0], [1], none, [1, 3], none]
  expect network.reaches(0) and not network.reaches(2) and not network.reaches(5)
}

test "nothing is reached if no road is at the entrance" {
  expect Network([inland([1]), inland([0])]).routes == [none, none]
}
