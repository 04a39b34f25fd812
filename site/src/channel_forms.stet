// The dialogs in which the survey office changes the channel.
import ../../share/chart { Chart }
import ../../src/berths
import ../../src/channel
import ./forms { DepthField, FormButtons, FormDialog, StretchSelect }
import ./layout { Field }

// `parent_id` is the stretch to suggest that it leads on from.
pub view NewStretchDialog(chart: Chart, parent_id: Str, on.close) {
  <FormDialog title="New stretch" on.close={on.close()}>
    // allow(unchecked-edit): this only adds a stretch, and suggests its parent.
    <form
      on.submit={
        _ = await Server.channel.add_stretch(form)
        on.close()
      }
    >
      <Field label="Name" name="name" required autocomplete="off" autofocus/>
      <StretchSelect
        label="Leads on from"
        blank="The open sea"
        stretches={chart.stretches}
        name="parent_id"
        value={parent_id}
      />
      <DepthField
        label="Listed depth (m)"
        hint="Once it's listed, only a survey can raise it."
        name="listed"
        required
      />
      <FormButtons label="Add stretch" on.cancel={on.close()}/>
    </form>
  </FormDialog>
}

pub view NewBerthDialog(chart: Chart, on.close) {
  <FormDialog title="New berth" on.close={on.close()}>
    <form
      on.submit={
        _ = await Server.berths.add(form)
        on.close()
      }
    >
      <Field label="Name" name="name" required autocomplete="off" autofocus/>
      <StretchSelect
        label="Lies on"
        blank="Choose a stretch"
        stretches={chart.stretches}
        name="stretch_id"
        required
      />
      <FormButtons label="Add berth" on.cancel={on.close()}/>
    </form>
  </FormDialog>
}
