// The form in which a pilot reports shallow water. It's often filled in on a phone.
import router
import zone { LocalTime }
import widgets/toasts
import ../../share/depths { Depth }
import ../../src/port
import ../../src/reports
import ../../src/state { Remarks }
import ./forms { DepthField, FormButtons, StretchSelect }
import ./layout { Shell }
import ./port_time

// `stretch` is the id of the one to begin with.
view NewReport(stretch: Text = "") at "/reports/new" in Shell {
  live chart = await Server.port.chart()

  fn send(stretch_id: Text, noticed_at: LocalTime?, reading: Depth?, remarks: Remarks) {
    _ = await Server.reports.file(stretch_id, port_time.noticed(noticed_at), reading, remarks)
    toasts.show("Your report is with the survey office.", kind: :success)
    router.push("/reports")
  }

  <title>"Report shallow water"</title>
  <main class="flow narrow">
    <hgroup>
      <h1>"Report shallow water"</h1>
      <p>"The survey office will give your report a cautious depth, until it can be measured."</p>
    </hgroup>
    // allow(unchecked-edit): this only adds a report, and suggests its stretch.
    <form class="card" on.submit={await send(form)}>
      <StretchSelect
        label="Stretch"
        blank="Choose a stretch"
        stretches={@chart.stretches}
        name="stretch_id"
        value={stretch}
        required
      />
      <div class="field">
        <label>
          "When did you notice it?"
          <input name="noticed_at" type="datetime-local"/>
        </label>
        <small class="muted">"Leave this blank if it was just now. {port_time.hint()}"</small>
      </div>
      <DepthField
        label="Your reading (m)"
        hint="If you have one. Take off the tide, so that it's below chart datum."
        name="reading"
      />
      <div>
        <label>
          "What did you notice?"
          <textarea
            name="remarks"
            rows="3"
            placeholder="Where in the stretch, and on which ship"
            required
          ></textarea>
        </label>
      </div>
      <FormButtons label="Send report" on.cancel={router.return_to("/reports")}/>
    </form>
  </main>
}
