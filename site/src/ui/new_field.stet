// The dialog in which the committee enters the corners of its own field.
import widgets/dialog
import ../geometry/polygon { signed_area }
import ../map/camera { Camera }
import ../map/svg { ring_path }
import ../geometry/point { point }
import ../plan/corner_list { CornerList, read_corners }
import ../plan/datum { Notation }
import ../plan/field { nearest_place }
import ../plan/plan { Plan }
import ./figures { acres, square_metres }

type Reading = blank | readable(CornerList) | unreadable(Text)

fn read(text: Str, notation: Notation) -> Reading {
  if text.is_blank() { return :blank }
  :readable(read_corners(text, notation) catch problem { return :unreadable(problem.reason) })
}

// The members, standards, prices and step are kept, since they don't belong to any one field.
pub fn on_new_field(plan: Plan, list: CornerList) -> Plan {
  (corners, datum) = (list.corners, list.datum)
  entrance = nearest_place((corners[0] + corners[1]) / 2.0)
  Plan { ..plan, corners, datum, entrance, roads: [], stream: [], water_point: none }
}

pub view NewField(on.create: CornerList, on.close) {
  var notation = Notation.east_north
  var text = ""
  live reading = read(@text, @notation)

  <dialog.AlertDialog class="new-field" aria-label="New field" on.close={on.close()}>
    <form class="stack" on.submit={if @reading is :readable(list) { on.create(list) }}>
      <h2>"Enter your field’s corners"</h2>
      <label>
        "The numbers are"
        <select value={edit @notation}>
          for each in Notation.all { <option value={each.name}>{each.label}</option> }
        </select>
      </label>
      <div class="entry">
        <label>
          "Corners, in order round the field"
          <textarea
            autofocus
            rows="8"
            spellcheck="false"
            placeholder={@notation.example}
            value={edit @text}
          ></textarea>
        </label>
        <Preview reading={@reading}/>
      </div>
      <p class="muted">
        "This clears the roads, the stream and the water point. Undo brings them back."
      </p>
      <footer>
        <button type="button" on.click={on.close()}>"Cancel"</button>
        <button class="primary" disabled={@reading is not :readable(_)}>"Use these corners"</button>
      </footer>
    </form>
  </dialog.AlertDialog>
}

view Preview(reading: Reading) {
  <div class="preview" role="status">
    match reading {
      :blank => <p class="muted">
        "Put one corner on each line, and the field’s shape will show here."
      </p>
      :unreadable(reason) => <p class="danger">{reason}</p>
      :readable(list) => {
        corners = list.corners
        area = signed_area(corners).abs().round().to_int_clamped()
        <svg
          viewBox={Camera.fitting(corners, point(200, 150), point(8, 8)).view_box()}
          aria-hidden="true"
        >
          <path d={ring_path(corners)}/>
        </svg>
        <p>"{square_metres(area)}, or {acres(area)}"</p>
      }
    }
  </div>
}
