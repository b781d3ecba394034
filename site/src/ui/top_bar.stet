// The page's title, and the buttons that act on the whole plan.
import icons { Icon }
import uploads
import widgets/dialog
import widgets/menus
import widgets/shortcuts
import ./commands
import ./files
import ./new_field { NewField, on_new_field }
import ./planner
import ./pointing
import ./replacing { may_replace }

pub view TopBar(on.show_draft) {
  var shows_help = false
  var shows_new_field = false

  <header>
    <Icon name={icons.land_plot}/>
    <h1>"Dividing the Members’ Land"</h1>
    <button
      class="ghost icon"
      aria-label="Undo"
      data-tip="Undo"
      disabled={not planner.can_undo}
      on.click={planner.undo()}
    >
      <Icon name={icons.undo_2}/>
    </button>
    <button
      class="ghost icon"
      aria-label="Redo"
      data-tip="Redo"
      disabled={not planner.can_redo}
      on.click={planner.redo()}
    >
      <Icon name={icons.redo_2}/>
    </button>
    <button class="ghost icon" aria-label="Help" data-tip="Help" on.click={@shows_help = true}>
      <Icon name={icons.circle_question_mark}/>
    </button>
    <PlanMenu/>
    <button on.click={@shows_new_field = true}>"New field"</button>
    <button class="primary" on.click={on.show_draft()}>
      <Icon name={icons.printer}/>"See the draft"
    </button>
  </header>
  if @shows_new_field {
    <NewField
      on.create={
        if await may_replace() {
          files.switch_to(on_new_field(planner.settled, value))
          pointing.pick_tool(:road)
          @shows_new_field = false
        }
      }
      on.close={@shows_new_field = false}
    />
  }
  if @shows_help { <Help on.close={@shows_help = false}/> }
}

view PlanMenu() {
  <menus.Popover class="ghost" popup_label="File">
    view label() { "File" }
    <div class="choices">
      <button
        on.click={
          menus.close_popover()
          files.save_plan()
        }
      >
        "Save the plan to a file"
      </button>
      <uploads.FileButton
        accept=".json"
        multiple={false}
        on.files={
          menus.close_popover()
          for file in value { files.open_plan(file) }
        }
      >
        "Open a saved plan"
      </uploads.FileButton>
      <button
        on.click={
          menus.close_popover()
          files.open_example()
        }
      >
        "Go back to the example"
      </button>
    </div>
  </menus.Popover>
}

view Help(on.close) {
  <dialog.Dialog aria-label="How it works" on.close={on.close()}>
    <div class="stack">
      <h2>"How it works"</h2>
      <ol>
        <li>"Start a new field from its corners, and drag the entrance to where it really is."</li>
        <li>"Set aside the stream's banks and a water point."</li>
        <li>
          "Draw roads from the entrance. Two rows of plots fit between roads about 70 m apart."
        </li>
        <li>"When everyone has a plot, print the draft and take it to a licensed surveyor."</li>
      </ol>
      <p>
        "Pull a small + to add a corner or a bend. A road along a side settles just inside it. "
        "Hold Alt to drag without snapping or settling. Once you've picked something, the arrow "
        "keys move it by a metre and Delete removes it. Otherwise they pan a map that's zoomed in."
      </p>
      <shortcuts.Sheet commands={commands.general}/>
      <button autofocus on.click={on.close()}>"Close"</button>
    </div>
  </dialog.Dialog>
}
