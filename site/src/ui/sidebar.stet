// The figures and the forms, beside the map.
import widgets/tabs
import ./cost_settings { CostSettings }
import ./field_settings { FieldSettings }
import ./road_list { RoadList }
import ./planner
import ./plot_settings { PlotSettings }
import ./summary { Headline, LandUse, Warnings }

table Topic | label: Str {
  plots     | "Plots"
  field     | "Field"
  roads     | "Roads"
  costs     | "Costs"
}

pub view Sidebar() {
  var topic = Topic.plots

  <aside aria-label="Figures and settings">
    <section class="summary">
      if planner.is_saved_plan_damaged {
        <p class="alert warning" role="alert">
          "The plan that this browser had saved couldn't be read, so this is the example."
        </p>
      }
      <Headline draft={planner.draft}/>
      <LandUse account={planner.draft.account}/>
      <Warnings draft={planner.draft}/>
    </section>
    <tabs.Tabs
      id="topics"
      aria-label="Settings"
      items={Topic.all}
      selected={@topic}
      on.select={@topic = value}
    >
      view label(each) { {each.label} }
    </tabs.Tabs>
    <tabs.Panel id="topics" class="settings">
      match @topic {
        :plots => <PlotSettings/>
        :field => <FieldSettings/>
        :roads => <RoadList/>
        :costs => <CostSettings/>
      }
    </tabs.Panel>
  </aside>
}
