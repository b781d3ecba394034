// How many members there are, and what each one's plot has to be.
import widgets/toasts
import ../layout/fitting { Search }
import ../layout/rows { row_depth }
import ./figures { square_metres }
import ./pickers { PlotPicker }
import ./planner { change }

// This pauses between tries to keep the page alive, and gives up if the plan is changed meanwhile.
action fit_to_members() {
  skip if running

  version = planner.version
  var search = Search(planner.settled)
  while search.next is not none {
    await sleep(1ms)
    if planner.version != version { return }
    search.step(planner.settled)
  }

  if search.best is some(area) {
    if not change((edit plan) => plan.standards.plot_area = area) { return }
    toasts.show("With plots of {square_metres(area)}, every member has one.", kind: :success)
  } else {
    toasts.show(
      "No plot area was found that gives every member one. Try more road, or a smaller house.",
      kind: :warning,
    )
  }
}

pub view PlotSettings() {
  standards = planner.settled.standards

  <div class="field-pairs">
    <label>
      "Members"
      <input
        inputmode="numeric"
        value={planner.settled.members}
        on.change={change((edit plan) => plan.members = value)}
      />
    </label>
    <label>
      "Plot area (m²)"
      <input
        inputmode="numeric"
        value={standards.plot_area}
        on.change={change((edit plan) => plan.standards.plot_area = value)}
      />
    </label>
    <label>
      "Least frontage (m)"
      <input
        inputmode="decimal"
        value={standards.min_frontage}
        on.change={change((edit plan) => plan.standards.min_frontage = value)}
      />
    </label>
    <label>
      "Greatest depth (m)"
      <input
        inputmode="decimal"
        value={standards.max_depth}
        on.change={change((edit plan) => plan.standards.max_depth = value)}
      />
    </label>
  </div>
  if row_depth(standards) < standards.max_depth {
    <p class="muted row-depth">
      "Rows are cut {row_depth(standards)} m deep, so that each plot is wide enough."
    </p>
  }
  <button aria-busy={fit_to_members.running} on.click={fit_to_members()}>
    "Fit the plot area to the members"
  </button>
  <h3>"Room for a house"</h3>
  <div class="field-triples">
    <label>
      "House width (m)"
      <input
        inputmode="decimal"
        value={standards.house_width}
        on.change={change((edit plan) => plan.standards.house_width = value)}
      />
    </label>
    <label>
      "House depth (m)"
      <input
        inputmode="decimal"
        value={standards.house_depth}
        on.change={change((edit plan) => plan.standards.house_depth = value)}
      />
    </label>
    <label>
      "Setback (m)"
      <input
        inputmode="decimal"
        value={standards.setback}
        on.change={change((edit plan) => plan.standards.setback = value)}
      />
    </label>
  </div>
  <p class="muted">
    "A “50 by 100” is usually 450\u{a0}m², and a quarter acre is 1,012\u{a0}m². Ask your county what it requires."
  </p>
  <PlotPicker/>
}
