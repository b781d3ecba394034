// A planner that divides a savings cooperative's field among its members.
import ./layout/draft { Draft }
import ./map/drawing { Drawing, Patterns }
import ./plan/sample { sample_plan }

live draft = Draft(sample_plan())

view Page() {
  <main>
    <Patterns/>
    <svg viewBox="-30 -215 350 245" role="img" aria-label="Plan of the field">
      <Drawing draft={@draft} pixel={0.3}/>
    </svg>
  </main>
}
