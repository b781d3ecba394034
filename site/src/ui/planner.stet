// The plan that's being worked on. It's saved in the browser after each change.
import storage
import widgets/toasts
import ../editing/edits { Part, Refusal }
import ../editing/history { History }
import ../layout/draft { Draft }
import ../plan/plan { Plan }
import ../plan/sample { sample_plan }
import ../survey/beacons { Beacons }

pub type Choice = part(Part) | parcel(id: Int)

const max_ordinary_steps = 200

live saved = storage.slot("plan", sample_plan(), on.outside_change: start_afresh())
var history = History<Plan>.new(max_ordinary_steps)

// The plan as it would be, if the drag that's under way ended now.
var preview: Plan? = none

pub var chosen: Choice? = none

// This goes up whenever the saved plan changes, which ends any drag that began from the old one.
pub var version = 0

pub live settled = @saved.value
pub live is_saved_plan_damaged = @saved.is_unreadable
pub live is_example = @settled == sample_plan()
pub live plan = @preview else @settled
pub live draft = Draft(@plan)
pub live beacons = Beacons(@draft)
pub live is_previewing = @preview is not none
pub live can_undo = @history.can_undo()
pub live can_redo = @history.can_redo()

pub fn choose(choice: Choice?) { @chosen = choice }
pub fn show_preview(plan: Plan?) { @preview = plan }

// Makes a change that can be undone, or says why it's refused.
pub fn change(make_change: fn(edit Plan) fails Refusal) -> ignorable Bool {
  var changed = copy @settled
  make_change(edit changed) catch refusal {
    toasts.show(refusal.reason, kind: :warning)
    return false
  }

  commit(changed)
}

// Returns false if the plan isn't taken, since it was made from one that's out of date.
pub fn commit(plan: Plan) -> ignorable Bool {
  @preview = none
  if plan == @settled { return true }
  if catch_up() { return false }
  @history.record(@settled)
  save(plan)
  true
}

// Undo keeps the plan that's replaced. It needn't keep the example, which the File menu has.
pub fn replace_with(plan: Plan) {
  if not @is_example { @history.keep_current() }
  commit(plan)
}

pub fn remove(part: Part) {
  if change((edit plan) => edits.remove(edit plan, part)) { @chosen = none }
}

pub fn undo() {
  if catch_up() { return }
  var earlier = copy @settled
  if @history.undo(edit earlier) { restore(earlier) }
}

pub fn redo() {
  if catch_up() { return }
  var later = copy @settled
  if @history.redo(edit later) { restore(later) }
}

// Parts are known by their positions, so what was chosen may not be there in another plan.
fn restore(plan: Plan) {
  @chosen = none
  save(plan)
}

fn save(plan: Plan) {
  @saved.set(plan)
  @preview = none
  @version += 1

  // The plots are cut afresh, so the one that was picked is gone.
  if @chosen is some(:parcel(_)) { @chosen = none }
}

// A tab that's frozen doesn't hear what the others save. This returns true if it had missed any.
fn catch_up() -> Bool {
  // If the last save failed, this tab's own plan is the newer.
  if @saved.has_failed { return false }
  seen = copy @settled
  @saved.read_again()
  if @settled == seen { return false }
  start_afresh()
  toasts.show(
    "The plan was changed in another tab, and this is the latest. Try again.",
    kind: :warning,
  )
  true
}

// Another tab has changed the plan, and Undo mustn't wipe out its work.
fn start_afresh() {
  @history = History<Plan>.new(max_ordinary_steps)
  (@chosen, @preview) = (none, none)
  @version += 1
}
