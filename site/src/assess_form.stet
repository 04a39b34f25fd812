// The form in which the survey office gives a report its temporary depth.
import calls
import ../../share/depths { Depth }
import ../../src/reports { ListedReport }

// How far below a pilot's reading the suggested depth is. The office can type over it.
const margin: Depth = 0.3

pub view AssessForm(report: ListedReport) {
  live decision = calls.deciding_on(report.assessment)
  live is_first = report.assessment.temporary is none

  <form
    class="row assess"
    on.submit={
      await Server.reports.assess(@decision.seen, form)
      form.reset()
    }
  >
    <div>
      <label>
        if @is_first { "Temporary depth (m)" } else { "New temporary depth (m)" }
        <input
          class="depth"
          name="depth"
          inputmode="decimal"
          autocomplete="off"
          value={if @is_first { suggestion(report) } else { "" }}
          required
        />
      </label>
    </div>
    <button class.primary={@is_first}>
      if @is_first { "Set depth" } else { "Change depth" }
    </button>
  </form>
}

fn suggestion(report: ListedReport) -> Text {
  (some(reading), some(listed)) = (report.reading, report.listed) else return ""
  "{max(0.0, min(reading - margin, listed))}"
}
