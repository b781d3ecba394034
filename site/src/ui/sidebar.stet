// The figures and the forms, beside the map.
import ./planner
import ./summary { Headline, LandUse, Warnings }

pub view Sidebar() {
  <aside aria-label="Figures and settings">
    <section class="summary">
      <Headline draft={planner.draft}/>
      <LandUse account={planner.draft.account}/>
      <Warnings draft={planner.draft}/>
    </section>
  </aside>
}
