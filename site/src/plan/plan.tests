import ../geometry/point { point }

expect [0, 25, 26, 51].map(index => road_letter(index)) == ["A", "Z", "AA", "ZZ"]

const wedge = Plan {
  corners: [point(0, 0), point(90, 0), point(0, 70)],
  entrance: point(30, -4),
  roads: [Road { from: point(30, 0), to: point(30, 41.25), width: 7.5 }],
}

expect wedge.gate() == point(30, 0)

test "a plan reads back from JSON, unless it has been damaged" {
  saved = json.encode(wedge)
  expect json.try_decode<Plan>(saved) == wedge
  expect json.try_decode<Plan>(saved.replace("90", "0")) is none
  expect json.try_decode<Plan>(saved.replace("41.25", "1e9")) is none
  expect json.try_decode<Plan>(saved.replace("7.5", "0")) is none
}

test "a plan that was saved with no datum is in the map's metres" {
  saved = `{"corners":[{"x":0,"y":0},{"x":90,"y":0},{"x":0,"y":70}],"entrance":{"x":30,"y":-4}}`
  plan = json.decode<Plan>(saved)
  expect plan == Plan { ..wedge, roads: [] }
  expect plan.datum.position(point(90, 0.5)) == ("90.00", "0.50")
}
