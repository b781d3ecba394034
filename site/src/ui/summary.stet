// How the draft is doing: who has a plot, what it costs, and where the land went.
import icons { Icon }
import ../layout/advice { warnings }
import ../layout/draft { Draft }
import ../rules/account { Account }
import ./figures { acres, percent, shillings, square_metres }

pub view Headline(draft: Draft) {
  (plots, members) = (draft.plots().size, draft.plan.members)

  <dl class="headline">
    <div>
      <dt>"Plots that count"</dt>
      <dd class="figure plot-count">
        "{plots}" <small>" for {members.with_noun("member", "members")}"</small>
      </dd>
      <dd class={if plots < members { "status danger" } else { "status success" }}>
        {verdict(plots, members)}
      </dd>
    </div>
    <div>
      <dt>"Cost per plot"</dt>
      <dd class="figure">{draft.bill.shares.max().map(share => shillings(share)) else "—"}</dd>
      <dd class="muted">"for {square_metres(draft.plan.standards.plot_area)}"</dd>
    </div>
  </dl>
}

pub fn verdict(plots: Int, members: Int) -> Text {
  if plots < members {
    return "{(members - plots).with_noun("member has", "members have")} no plot"
  }

  if plots == members { "Everyone has a plot" } else { "Enough, with {plots - members} spare" }
}

pub view LandUse(account: Account) {
  <div class="land-use">
    <div class="bar" aria-hidden="true">
      for entry in account.entries {
        <span data-use={entry.use} style.flex-grow={entry.area}></span>
      }
    </div>
    <dl class="sums">
      for entry in account.entries {
        <div>
          <dt><span class="swatch" data-use={entry.use}></span>{entry.use.label}</dt>
          <dd class="muted">{percent(entry.area, account.field_area)}</dd>
          <dd>{square_metres(entry.area)}</dd>
        </div>
      }
      <div class="total">
        <dt>"Whole field"</dt>
        <dd class="muted">{acres(account.field_area)}</dd>
        <dd>{square_metres(account.field_area)}</dd>
      </div>
    </dl>
  </div>
}

pub view Warnings(draft: Draft) {
  <ul class="warnings">
    for warning in warnings(draft) { <li><Icon name={icons.triangle_alert}/>{warning}</li> }
  </ul>
}
