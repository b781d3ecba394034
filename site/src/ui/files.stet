// Keeping a plan in a file, to pass round the committee or to compare with another.
import browser
import json
import widgets/toasts
import ../layout/schedule { schedule_csv }
import ../plan/plan { Plan }
import ../plan/sample { sample_plan }
import ../survey/beacon_list { beacon_csv }
import ./planner
import ./pointing
import ./replacing { may_replace }

pub fn save_plan() {
  Files.download(File([json.encode(planner.settled)], "land-plan.json"))
}

pub fn save_schedule() {
  Files.download(File([schedule_csv(planner.draft)], "plots.csv"))
}

pub fn save_beacons() {
  Files.download(File([beacon_csv(planner.beacons, planner.plan.datum)], "beacons.csv"))
}

pub action open_plan(file: File) {
  queue if running

  text = await Files.read_text(file) else ""
  if json.try_decode<Plan>(text) is some(plan) {
    if await may_replace() { switch_to(plan) }
  } else {
    toasts.show("That file isn't a plan that was saved from this page.", kind: :error)
  }
}

pub action open_example() {
  skip if running

  if await may_replace() { switch_to(sample_plan()) }
}

// Puts another plan in the current one's place, as a step that can be undone.
pub fn switch_to(plan: Plan) {
  pointing.escape()
  pointing.zoom(0)
  planner.replace_with(plan)
}
