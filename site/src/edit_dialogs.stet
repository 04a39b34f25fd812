// The dialogs that change or remove a stretch or a berth. Changing a route could raise a depth, so
// only a surveyor is offered that.
import calls
import editing { Draft }
import router
import widgets/dialog
import ../../share/chart { Berth, Chart, Stretch }
import ../../src/berths { BerthDetails }
import ../../src/channel { StretchDetails }
import ./forms { DepthField, FormButtons, FormDialog, StretchSelect }
import ./layout { Field }

pub view StretchEditor(stretch: Stretch, chart: Chart, may_reroute: Bool, on.close) {
  live details = StretchDetails {
    name: stretch.name,
    parent_id: stretch.parent_id,
    listed: stretch.listed,
  }

  live decision = calls.deciding_on(@details)
  var draft = Draft.of(@details)

  fn remove() {
    if not await confirm_removal(stretch.name) { return }
    await Server.channel.remove(stretch.id, @decision.seen)
    router.push("/channel")
  }

  <FormDialog title="Edit stretch" on.close={on.close()}>
    <form
      edits={edit @draft}
      key={stretch.id}
      on.submit={
        await Server.channel.update(stretch.id, form)
        on.close()
      }
    >
      <Field label="Name" value={edit @draft.name} required autocomplete="off"/>
      <StretchSelect
        label="Leads on from"
        blank="The open sea"
        stretches={chart.stretches.filter(it => it.id != stretch.id)}
        value={edit @draft.parent_id}
        disabled={not may_reroute}
      />
      if not may_reroute { <RerouteHint/> }
      <DepthField
        label="Listed depth (m)"
        hint="You can lower it here. Only a survey can raise it."
        value={edit @draft.listed}
        required
      />
      <FormButtons label="Save" on.cancel={on.close()}>
        if may_reroute { <RemoveButton on.click={await remove()}/> }
      </FormButtons>
    </form>
  </FormDialog>
}

pub view BerthEditor(berth: Berth, chart: Chart, may_reroute: Bool, on.close) {
  live details = BerthDetails { name: berth.name, stretch_id: berth.stretch_id() }
  live decision = calls.deciding_on(@details)
  var draft = Draft.of(@details)

  fn remove() {
    if not await confirm_removal(berth.name) { return }
    await Server.berths.remove(berth.id, @decision.seen)
    router.push("/berths")
  }

  <FormDialog title="Edit berth" on.close={on.close()}>
    <form
      edits={edit @draft}
      key={berth.id}
      on.submit={
        await Server.berths.update(berth.id, form)
        on.close()
      }
    >
      <Field label="Name" value={edit @draft.name} required autocomplete="off"/>
      <StretchSelect
        label="Lies on"
        blank="Choose a stretch"
        stretches={chart.stretches}
        value={edit @draft.stretch_id}
        disabled={not may_reroute}
        required
      />
      if not may_reroute { <RerouteHint/> }
      <FormButtons label="Save" on.cancel={on.close()}>
        if may_reroute { <RemoveButton on.click={await remove()}/> }
      </FormButtons>
    </form>
  </FormDialog>
}

view RerouteHint() {
  <small class="muted">
    "Only a surveyor can move or remove it, since that could raise a depth."
  </small>
}

view RemoveButton(...button) {
  <button type="button" class="ghost danger remove" ...>"Remove"</button>
}

fn confirm_removal(name: Str) -> Bool {
  await dialog.confirm("Remove {name}?", accept: "Remove it", is_destructive: true)
}
