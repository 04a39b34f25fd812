// The form in which the survey office gives a report its temporary depth, or changes that.
import calls
import ../../share/depths { Depth }
import ../../src/reports { ShownReport }

// How far below a pilot's reading the suggested depth is. The office can type over it.
const margin: Depth = 0.3

pub view AssessForm(report: ShownReport) {
  live decision = calls.deciding_on(report.assessment)
  live is_first = report.assessment.temporary is none
  var is_changing = false

  if @is_first or @is_changing {
    <form
      class="assess"
      on.submit={
        await Server.reports.assess(@decision.seen, form)
        @is_changing = false
      }
    >
      <label>
        if @is_first { "Temporary depth (m)" } else { "New temporary depth (m)" }
        <input
          class="depth"
          name="depth"
          inputmode="decimal"
          autocomplete="off"
          value={if @is_first { suggestion(report) } else { "" }}
          autofocus={@is_changing}
          required
        />
      </label>
      <button class="primary">"Set depth"</button>
      if @is_changing {
        <button type="button" class="ghost" on.click={@is_changing = false}>"Cancel"</button>
      }
    </form>
  } else {
    <button class="small" on.click={@is_changing = true}>"Change temporary depth"</button>
  }
}

fn suggestion(report: ShownReport) -> Text {
  (some(reading), some(listed)) = (report.reading, report.listed) else return ""
  "{max(0.0, min(reading - margin, listed))}"
}
