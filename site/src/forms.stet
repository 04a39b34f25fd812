// The parts that forms are made of.
import widgets/dialog
import ../../share/chart { Stretch }

// The look lays out a label as a grid, so the hint goes outside it and stays out of its name.
pub view DepthField(label: Str, hint: Str = "", ...input) {
  <div class="field">
    <label>{label} <input class="depth" inputmode="decimal" autocomplete="off" .../></label>
    if not hint.is_empty() { <small class="muted">{hint}</small> }
  </div>
}

// `blank` is the first option, which stands for no stretch.
pub view StretchSelect(label: Str, blank: Str, stretches: [Stretch], ...select) {
  <div>
    <label>
      {label}
      <select ...>
        <option value="">{blank}</option>
        for stretch in stretches.sorted_by(it => it.name.lower_ascii()) {
          <option value={stretch.id}>{stretch.name}</option>
        }
      </select>
    </label>
  </div>
}

pub view FormDialog(title: Str, children: view(), on.close) {
  <dialog.Dialog class="stack" aria-label={title} on.close={on.close()}>
    <h2>{title}</h2>
    children()
  </dialog.Dialog>
}

// Any `children` go before Cancel and the button that sends the form.
pub view FormButtons(label: Str, children: view(), on.cancel) {
  <footer>
    children()
    <button type="button" on.click={on.cancel()}>"Cancel"</button>
    <button class="primary">{label}</button>
  </footer>
}
