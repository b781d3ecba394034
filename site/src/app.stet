// A planner that divides a savings cooperative's field among its members.
import widgets/shortcuts
import widgets/toasts
import widgets/tooltips
import ./map/drawing { Patterns }
import ./ui/commands
import ./ui/map { Map }
import ./ui/sidebar { Sidebar }
import ./ui/top_bar { TopBar }

view Page() {
  var listener = shortcuts.Listener()

  <div
    class="app"
    on.keydown={if @listener.press(event, commands.available) is some(id) { commands.run(id) }}
  >
    <Patterns/>
    <TopBar/>
    <main class="workspace"><Map/><Sidebar/></main>
    <toasts.ToastList/>
    <tooltips.Tooltips/>
  </div>
}
