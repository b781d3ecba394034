// The prices, the bill that they come to, and how it's shared.
import ../layout/draft { Draft }
import ../layout/schedule { spares_of }
import ../rules/costs { Price, share_steps }
import ./figures { sharing, shillings, shortfall }
import ./planner { change }

pub view CostSettings() {
  prices = planner.settled.prices

  <div class="field-pairs">
    <PriceField
      label="Price of the land"
      price={prices.land}
      on.set={change((edit plan) => plan.prices.land = value)}
    />
    <PriceField
      label="Legal and other costs"
      price={prices.other}
      on.set={change((edit plan) => plan.prices.other = value)}
    />
  </div>
  <div class="field-triples">
    <PriceField
      label="Road, per metre"
      price={prices.road_per_metre}
      on.set={change((edit plan) => plan.prices.road_per_metre = value)}
    />
    <PriceField
      label="Each culvert"
      price={prices.per_culvert}
      on.set={change((edit plan) => plan.prices.per_culvert = value)}
    />
    <PriceField
      label="Fees per plot"
      price={prices.fees_per_plot}
      on.set={change((edit plan) => plan.prices.fees_per_plot = value)}
    />
  </div>
  <label>
    "Round the shares to"
    <select
      value={planner.settled.share_step}
      on.change={change((edit plan) => plan.share_step = value)}
    >
      for step in share_steps { <option value="{step}">{shillings(step)}</option> }
    </select>
  </label>
  <CostSums draft={planner.draft}/>
}

view PriceField(label: Str, price: Price, on.set: Price) {
  <label>{label} <input inputmode="numeric" value={price} on.change={on.set(value)}/></label>
}

pub view CostSums(draft: Draft) {
  (bill, counts, prices) = (draft.bill, draft.quantities, draft.plan.prices)

  <dl class="sums bill">
    <Line name="Land" amount={bill.land}/>
    <Line
      name="Roads"
      working="{counts.road_metres.with_commas()} m × {prices.road_per_metre.with_commas()}"
      amount={bill.roads}
    />
    <Line
      name="Culverts"
      working="{counts.culverts} × {prices.per_culvert.with_commas()}"
      amount={bill.culverts}
    />
    <Line
      name="Survey and title fees"
      working="{counts.plots} × {prices.fees_per_plot.with_commas()}"
      amount={bill.fees}
    />
    <Line name="Legal and other" amount={bill.other}/>
    <div class="total"><dt>"Total"</dt><dd>{shillings(bill.total)}</dd></div>
  </dl>
  <p class="sharing">{sharing(bill)}</p>
  if spares_of(draft) is some(spares) { <p class="spares">{shortfall(spares)}</p> }
}

view Line(name: Str, working: Str = "", amount: Int) {
  <div>
    <dt>{name}</dt>
    if not working.is_empty() { <dd class="muted">{working}</dd> }
    <dd>{amount.with_commas()}</dd>
  </div>
}
