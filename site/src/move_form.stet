// The dialog that moves a report to another stretch.
import calls { Seen }
import widgets/toasts
import ../../share/chart { Stretch }
import ../../src/reports { ShownReport }
import ./forms { FormButtons, FormDialog, StretchSelect }

// `report` and `stretches` are as they were when the dialog opened. If either has changed since,
// it's the server that refuses, and says why.
pub view MoveDialog(report: ShownReport, stretches: [Stretch], on.close) {
  // The card may leave this screen with its report, so a toast says what became of it.
  fn move(stretch_id: Text) {
    // allow(unchecked-edit): `report` is a copy, which no refresh changes.
    await Server.reports.move(Seen.of(report.assessment), stretch_id)
    toasts.show("The report has been moved.", kind: :success)
    on.close()
  }

  <FormDialog title="Move a report from {report.stretch_name}" on.close={on.close()}>
    <p class="remarks">{report.remarks}</p>
    // A choice that was stored could come back in another report's dialog.
    <form data-never-store="" on.submit={await move(form)}>
      <StretchSelect
        label="Move it to"
        blank="Choose a stretch"
        stretches={stretches.filter(it => it.id != report.stretch_id)}
        name="stretch_id"
        required
      />
      if report.assessment.temporary is some(depth) {
        <small class="muted">
          "Its temporary depth of {depth} m goes with it. If that leaves {report.stretch_name} deeper, only a surveyor can move it."
        </small>
      }
      <FormButtons label="Move report" on.cancel={on.close()}/>
    </form>
  </FormDialog>
}
