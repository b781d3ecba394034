// A planner that divides a savings cooperative's field among its members.
import widgets/toasts
import ./map/drawing { Patterns }
import ./ui/map { Map }
import ./ui/pointing
import ./ui/sidebar { Sidebar }

view Page() {
  <div class="app" on.keydown.escape={pointing.escape()}>
    <Patterns/>
    <main class="workspace"><Map/><Sidebar/></main>
    <toasts.ToastList/>
  </div>
}
