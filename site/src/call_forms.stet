// The dialogs that add a call or change one.
import calls { Edit }
import editing { Draft }
import form_state
import zone { LocalTime }
import ../../share/chart { Berth }
import ../../share/ship_calls { CallDetails, Clearance, ShipDraft, ShipName, Tide }
import ../../src/ships
import ./forms { DepthField, FormButtons, FormDialog }
import ./layout { Field }
import ./port_time

// A call as its form has it, by the port's clocks and with a tide that may be blank.
data TypedCall {
  ship: ShipName,
  berth_id: Text,
  due_at: LocalTime,
  draft: ShipDraft,
  clearance: Clearance,
  tide: Tide?,
}

fn TypedCall.new(saved: CallDetails) -> TypedCall {
  CallDetails { ship, berth_id, due_at, draft, clearance, tide } = saved
  TypedCall { ship, berth_id, due_at: port_time.as_typed(due_at), draft, clearance, tide }
}

fn TypedCall.details(self) -> CallDetails {
  TypedCall { ship, berth_id, due_at, draft, clearance, tide } = self
  CallDetails {
    ship,
    berth_id,
    due_at: port_time.earliest(due_at),
    draft,
    clearance,
    tide: tide else 0.0,
  }
}

pub view NewCallDialog(berths: [Berth], on.close) {
  var typed = Draft<TypedCall>.blank().preset((edit new) => new.clearance.set(0.5))

  fn add(call: TypedCall) { _ = await Server.ships.add(call.details()) }

  <FormDialog title="New call" on.close={on.close()}>
    <form
      edits={edit @typed}
      key="new"
      on.submit={
        await add(form)
        form.reset()
        on.close()
      }
    >
      <CallFields typed={edit @typed} berths={berths}/>
      <FormButtons label="Add call" on.cancel={on.close()}/>
    </form>
  </FormDialog>
}

pub view CallEditor(id: Str, saved: CallDetails, berths: [Berth], on.close) {
  live shown = TypedCall(saved)
  var typed = Draft.of(@shown)

  // The form stops for a change that the page has had, and the server refuses for any other.
  fn save(change: Edit<TypedCall>) {
    call = form_state.typed(change)
    var details = call.details()

    // A time that's left alone stays the same moment, even in the hour that the clocks repeat.
    if call.due_at == @shown.due_at { details.due_at = saved.due_at }
    _ = await Server.ships.update(id, Edit.of(saved, details))
  }

  <FormDialog title="Change call" on.close={on.close()}>
    <form
      edits={edit @typed}
      key={id}
      on.submit={
        await save(form)
        form.reset()
        on.close()
      }
    >
      <CallFields typed={edit @typed} berths={berths}/>
      <FormButtons label="Save" on.cancel={on.close()}/>
    </form>
  </FormDialog>
}

view CallFields(edit typed: Draft<TypedCall>, berths: [Berth]) {
  <Field label="Ship" value={edit @typed.ship} required autocomplete="off" autofocus/>
  <div>
    <label>
      "Berth"
      <select value={edit @typed.berth_id} required>
        <option value="">"Choose a berth"</option>
        for berth in berths.sorted_by(it => it.name.lower_ascii()) {
          <option value={berth.id}>{berth.name}</option>
        }
      </select>
    </label>
  </div>
  <div class="field">
    <label>
      "When is it due?" <input type="datetime-local" value={edit @typed.due_at} required/>
    </label>
    <small class="muted">{port_time.hint()}</small>
  </div>
  <DepthField label="Draft (m)" value={edit @typed.draft} required/>
  <DepthField label="Clearance under the keel (m)" value={edit @typed.clearance} required/>

  // This isn't a DepthField, since a phone's keypad for decimals may have no minus sign.
  <div class="field">
    <label>
      "Tide to count on (m)" <input class="depth" autocomplete="off" value={edit @typed.tide}/>
    </label>
    <small class="muted">"Above chart datum, or negative if it's below. Blank means 0.0."</small>
  </div>
}
