// Roads that are built on the stream's banks. Unless a test says otherwise, each bank is 10 m wide.
import ../layout/advice { warnings }
import ../layout/draft { Draft }
import ../layout/layout { lay_out }
import ../layout/reserves { bank_under }
import ../plan/plan { Plan, Road }
import ../testing/generated_plans { varied_plan }
import ../testing/plans { high_street, road }
import ../testing/readings { area_used }
import ../testing/shapes { points }

fn with_stream(stream: [(F64, F64)], others: List<Road> = []) -> Draft {
  Draft(Plan { ..high_street(50, others: others), stream: points(stream) })
}

fn bank_warnings(draft: Draft) -> List<Text> {
  warnings(draft).filter(warning => warning.ends_with("of the stream bank."))
}

fn takes(letter: Str, area: Str) -> Text { "Road {letter} takes {area} m² of the stream bank." }

test "a road beside the stream is warned of, and keeps its land, its plots and its cost" {
  draft = with_stream([(-5, 60), (155, 60)])
  expect warnings(draft) == ["Road A takes 675 m² of the stream bank."]
  expect draft.plots().size == 11 and area_used(draft, :roads) == 1350
  expect draft.quantities.road_metres == 150 and draft.quantities.culverts == 0
}

test "a road that crosses at a glance is warned of, with the whole area" {
  draft = with_stream([(-5, 49), (155, 51)])
  expect bank_warnings(draft) == [takes("A", "1,350")] and draft.quantities.culverts == 1
}

test "a road that crosses squarely, or at 45°, isn't" {
  for stream in [[(75.0, -5.0), (75.0, 105.0)], [(20, -5), (130, 105)]] {
    expect bank_warnings(with_stream(stream)) == [] and with_stream(stream).quantities.culverts == 1
  }
}

// These take 360.4 m² and 360.6 m².
test "a crossing is allowed 360 m², to the nearest square metre" {
  expect bank_warnings(with_stream([(5.61, 10), (144.39, 90)])) == []
  expect bank_warnings(with_stream([(5.56, 10), (144.44, 90)])) == [takes("A", "361")]
}

test "what's allowed goes by the road's own width, and by the banks'" {
  for (east, found) in [(130.0, List<Text>()), (150.0, [takes("A", "102")].list())] {
    plan = Plan {
      ..high_street(50),
      roads: [road((0, 50), (150, 50), width: 6)],
      stream: points([(150.0 - east, 10), (east, 90)]),
      bank_width: 4,
    }

    expect bank_warnings(Draft(plan)) == found
  }
}

test "each crossing adds to what's allowed, but a bend under the road is one crossing" {
  expect bank_warnings(with_stream([(20, -5), (20, 90), (75, 90), (75, 10), (130, 10), (130, 105)]))
    == []
  bent = with_stream([(75, -5), (75, 50), (155, 54)])
  expect bent.quantities.culverts == 1 and bank_warnings(bent).size == 1
}

test "each road is measured by itself, though they share land or a culvert" {
  again = road((0, 50), (100, 50))
  expect bank_warnings(with_stream([(-5, 60), (155, 60)], others: [again]))
    == [takes("A", "675"), takes("B", "450")]
  expect bank_warnings(with_stream([(75, -5), (75, 105)], others: [again])) == []

  // Road B's crossing does nothing for Road A.
  across = road((70, 50), (70, 100))
  expect bank_warnings(with_stream([(-5, 60), (155, 60)], others: [across])) == [takes("A", "675")]
}

test "a road that's cut off is warned of too, but only for what's in the field" {
  plan = Plan {
    ..high_street(50),
    roads: [road((-50, 2), (100, 2))],
    stream: points([(-60, 0), (155, 0)]),
  }

  expect bank_warnings(Draft(plan)) == [takes("A", "650")]
}

fn bank_left(plan: Plan) -> F64 { lay_out(plan).ground.land_of(:stream_bank).area() }

test "the bank that a road takes is what the ground loses to it" (seed: u32, is_on_grid: Bool) {
  set_time_limit(120s)
  field = varied_plan(seed, is_on_grid) else return
  for each_road in field.roads {
    plan = Plan { ..field, roads: [each_road] }
    lost = bank_left(Plan { ..plan, roads: [] }) - bank_left(plan)
    expect bank_under(lay_out(plan).pavings, plan).is_near(lost, 0.05)
  }
}
