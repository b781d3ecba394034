// A planner that divides a savings cooperative's field among its members.
import icons { Icon }
import widgets/shortcuts
import widgets/toasts
import widgets/tooltips
import ./map/drawing { Patterns }
import ./ui/commands
import ./ui/files
import ./ui/map { Map }
import ./ui/planner
import ./ui/pointing
import ./ui/replacing { Question }
import ./ui/sheet { Sheet }
import ./ui/sidebar { Sidebar }
import ./ui/survey_sheets { SurveySheets }
import ./ui/top_bar { TopBar }

// Nothing switches to another plan without leave.
claim before files.switch_to(_) { replacing.may_replace returned true }

var shows_draft = false
var adds_survey = false
var is_printing = false

task follow_printing {
  loop {
    await Window.wait_for(["beforeprint"])
    @is_printing = true
    await Window.wait_for(["afterprint"])
    @is_printing = false
  }
}

fn show_draft() {
  pointing.escape()
  @shows_draft = true
}

view Page() {
  var listener = shortcuts.Listener()

  fn run_shortcut(key: KeyEvent) {
    if @shows_draft or replacing.is_asking { return }
    if @listener.press(key, commands.available) is some(id) { commands.run(id) }
  }

  <div class="app" on.keydown={run_shortcut(event)}>
    <Patterns/>
    if @shows_draft {
      <DraftBar/>
    } else {
      <div class="planner">
        <TopBar on.show_draft={show_draft()}/>
        <main class="workspace"><Map/><Sidebar/></main>
      </div>
    }

    // The draft is there even while it's hidden, so that the browser's own Print gives it too.
    if not planner.is_previewing {
      <div class="desk" class.shown={@shows_draft}>
        <Sheet draft={planner.draft}>
          // These can run to hundreds of pages, and would hold up every change to the map.
          if @adds_survey and (@shows_draft or @is_printing) {
            <SurveySheets draft={planner.draft} beacons={planner.beacons}/>
          }
        </Sheet>
      </div>
    }
    <Question/>
    <toasts.ToastList/>
    <tooltips.Tooltips/>
  </div>
}

view DraftBar() {
  <nav class="draft-bar" aria-label="Draft">
    <button class="ghost" autofocus on.click={@shows_draft = false}>
      <Icon name={icons.arrow_left}/>"Back to the map"
    </button>
    <label><input type="checkbox" checked={edit @adds_survey}/>"Add the surveyor's sheets"</label>
    <button on.click={files.save_schedule()}><Icon name={icons.download}/>"Plot list"</button>
    <button on.click={files.save_beacons()}><Icon name={icons.download}/>"Beacon list"</button>
    <button class="primary" on.click={Window.print()}><Icon name={icons.printer}/>"Print"</button>
  </nav>
}
