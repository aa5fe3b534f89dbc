// The pieces that the page's forms share.
import widgets/dialog
import ../rules/guide { Container, Material, PotSize }

// A click outside doesn't close this, so that a half-filled form isn't lost by accident.
pub view FormDialog(
  title: Str,
  accept: Str,
  problem: Text? = none,
  children: view(),
  on.submit,
  on.close,
) {
  <dialog.AlertDialog role="dialog" aria-label={title} on.close={on.close()}>
    <form on.submit={on.submit()}>
      <h2>{title}</h2>
      children()
      if problem is some(message) { <p class="alert danger" role="alert">{message}</p> }
      <footer>
        <button type="button" on.click={on.close()}>"Cancel"</button>
        <button class="primary">{accept}</button>
      </footer>
    </form>
  </dialog.AlertDialog>
}

pub view ContainerFields(edit container: Container) {
  <div class="field-pair">
    <label>
      "Pot size"
      <select value={edit @container.size}>
        for size in PotSize.all { <option value={size.name}>{size.label}</option> }
      </select>
    </label>
    <label>
      "Made of"
      <select value={edit @container.material}>
        for material in Material.all { <option value={material.name}>{material.label}</option> }
      </select>
    </label>
  </div>
}
