// The question that's asked before another plan takes the current one's place.
import widgets/dialog
import ./files
import ./planner

type Answer = save | go_on | cancel

pub var is_asking = false
var answer: Answer? = none

// Waits for an answer, unless there's only the example to lose. It saves the plan if that's chosen.
pub fn may_replace() -> Bool {
  // A file that's slow to read may come while another question is open.
  await until not @is_asking
  if planner.is_example { return true }
  (@is_asking, @answer) = (true, none)
  on_exit(() => @is_asking = false)
  await until @answer is not none
  if @answer == some(:save) { files.save_plan() }
  @answer != some(:cancel)
}

pub view Question() {
  if @is_asking {
    <dialog.AlertDialog
      class="question"
      aria-label="Replace this plan?"
      on.close={@answer = :cancel}
    >
      <h2>"Replace this plan?"</h2>
      <p>
        "Unless you save it to a file, only Undo can bring it back, and only until you close this "
        "page, or change the plan in another tab."
      </p>
      <footer>
        <button autofocus on.click={@answer = :cancel}>"Cancel"</button>
        <button on.click={@answer = :go_on}>"Go on without saving"</button>
        <button class="primary" on.click={@answer = :save}>"Save to a file and go on"</button>
      </footer>
    </dialog.AlertDialog>
  }
}
