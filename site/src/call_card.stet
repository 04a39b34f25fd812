// One expected call, with its verdict and the buttons that this person may use on it.
import calls
import locale
import widgets/dialog
import ../../share/chart { Berth, Stretch }
import ../../share/ship_calls { CallDetails }
import ../../share/verdicts { Ship }
import ../../src/ships
import ./call_forms { CallEditor }
import ./figures { UncountedBadge }
import ./ship_marks { DueTime, VerdictBadge, is_withheld }

// `berths` are those that the call could be moved to.
pub view CallCard(ship: Ship, berths: [Berth], may_keep: Bool) {
  var is_editing = false

  <li class="card report call">
    <div class="stack">
      <div class="row">
        <h3>{ship.details.ship}</h3>
        <VerdictBadge verdict={ship.verdict()} ship={ship}/>
        if ship.berth.unassessed() > 0 { <UncountedBadge/> }
      </div>
      <p class="due">
        <a href="/berths/{ship.berth.id}">{ship.berth.name}</a>
        ", "
        <DueTime ship={ship}/>
      </p>
      if ship.verdict() is not :clear { <p class="why">{explanation(ship)}</p> }
      <CallFigures details={ship.details}/>
    </div>
    <dl class="figures">
      <div><dt>"Needs"</dt><dd>"{ship.need()} m"</dd></div>
      if ship.spare() < 0.0 {
        <div><dt>"Short by"</dt><dd class="danger">"{-ship.spare()} m"</dd></div>
      } else if not is_withheld(ship.verdict(), ship) {
        <div><dt>"To spare"</dt><dd>"{ship.spare()} m"</dd></div>
      }
    </dl>
    <CallButtons
      id={ship.id}
      details={ship.details}
      may_keep={may_keep}
      on.edit={@is_editing = true}
    />
    if @is_editing {
      <CallEditor id={ship.id} saved={ship.details} berths={berths} on.close={@is_editing = false}/>
    }
  </li>
}

view CallButtons(id: Str, details: CallDetails, may_keep: Bool, on.edit) {
  live decision = calls.deciding_on(details)

  fn mark_arrived() {
    if await dialog.confirm(
      "Has {details.ship} arrived?",
      detail: is_final,
      accept: "Mark it arrived",
    ) {
      await Server.ships.mark_arrived(id, @decision.seen)
    }
  }

  fn cancel() {
    question: Text = "Cancel {details.ship}'s call?"
    if await dialog.confirm(
      question,
      detail: is_final,
      accept: "Cancel the call",
      decline: "Keep it",
      is_destructive: true,
    ) {
      await Server.ships.cancel(id, @decision.seen)
    }
  }

  <footer class="row">
    <button class="small" aria-label="Mark {details.ship} arrived" on.click={await mark_arrived()}>
      "Mark arrived"
    </button>
    if may_keep {
      <button class="ghost small" aria-label="Change {details.ship}'s call" on.click={on.edit()}>
        "Change"
      </button>
      <button
        class="ghost small"
        aria-label="Cancel {details.ship}'s call"
        on.click={await cancel()}
      >
        "Cancel call"
      </button>
    }
  </footer>
}

const is_final = "The call stays on record, but can't be changed after this."

pub view CallFigures(details: CallDetails) {
  <small class="muted">
    "Draft {details.draft} m · clearance {details.clearance} m · tide {details.tide} m"
  </small>
}

fn explanation(ship: Ship) -> Text {
  causes = ship.causes()
  match ship.verdict() {
    :too_deep => "Too deep for {locale.list(causes.map(it => "{it.name} (listed {it.listed} m)"))}."
    :held => "Held by {locale.list(causes.map(it => "{it.name} ({it.usable()} m for now)"))}."
    :unconfirmed =>
      "No temporary depth yet for a report on {locale.list(causes.map(with_reading))}."
    :clear => ""
  }
}

fn with_reading(stretch: Stretch) -> Text {
  reading = stretch.unassessed_reading else return stretch.name
  "{stretch.name} (lowest reading {reading} m)"
}
