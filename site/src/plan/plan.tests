import ../geometry/point { point }

expect [0, 25, 26, 51].map(index => road_name(index)) == ["Road A", "Road Z", "Road AA", "Road ZZ"]

const wedge = Plan {
  corners: [point(0, 0), point(90, 0), point(0, 70)],
  entrance: point(30, -4),
  roads: [Road { from: point(30, 0), to: point(30, 41.25), width: 7.5 }],
}

expect wedge.gate() == point(30, 0)

test "a plan reads back from JSON, unless it has been damaged" {
  saved = json.encode(wedge)
  expect json.try_decode<Plan>(saved) == wedge
  expect json.try_decode<Plan>(saved.replace("90", "0")) is none
  expect json.try_decode<Plan>(saved.replace("41.25", "1e9")) is none
  expect json.try_decode<Plan>(saved.replace("7.5", "0")) is none
}

test "a plan that was saved with no datum is in the map's metres" {
  saved = `{"corners":[{"x":0,"y":0},{"x":90,"y":0},{"x":0,"y":70}],"entrance":{"x":30,"y":-4}}`
  plan = json.decode<Plan>(saved)
  expect plan == Plan { ..wedge, roads: [] }
  expect plan.datum.position(point(90, 0.5)) == ("90.00", "0.50")
}

test "a plan that was saved with no step is shared to the shilling" {
  saved = json.encode(Plan { ..wedge, share_step: 1000 })
  expect json.decode<Plan>(saved).share_step == 1000
  expect json.decode<Plan>(saved.replace(`,"share_step":1000`, "")).share_step == 1
}

test "a plan with any other step is damaged" {
  step = each("50", "0", "-100", "10", "10000", "100.5", "null", `"100"`)
  saved = json.encode(wedge).replace(`"share_step":1`, "\"share_step\":{step}")
  expect json.try_decode<Plan>(saved) is none
}
