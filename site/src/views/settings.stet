// How the diary works, where its seasons fall, and its backups.
import icons { Icon }
import uploads
import widgets/dialog
import ../backups
import ../store

pub view Settings(on.close) {
  <dialog.Dialog aria-label="Help and settings" on.close={on.close()}>
    <div class="stack">
      <div class="row">
        <h2>"How it learns"</h2>
        <button class="ghost icon end" aria-label="Close" on.click={on.close()}>
          <Icon name={icons.x}/>
        </button>
      </div>
      <ul>
        <li>
          "Each pot starts with a rule of thumb for its plant, pot and room, and borrows from similar plants until it has been timed a few times."
        </li>
        <li>
          "You're asked to check it as soon as it could be dry. Push a finger in to the first knuckle, before any watering."
        </li>
        <li>"A check is timed from the watering before it, so record every watering."</li>
      </ul>
      <label>
        "Where you live"
        <select
          value={store.home.hemisphere}
          on.change={store.change(home => home.hemisphere = value)}
        >
          <option value="north">"North, with summer in July"</option>
          <option value="south">"South, with summer in January"</option>
        </select>
      </label>
      <p class="muted">
        "The diary is kept only in this browser, so download a backup now and then."
      </p>
      <div class="row">
        <button on.click={backups.download()}>
          <Icon name={icons.download}/>"Download a backup"
        </button>
        <uploads.FileButton
          accept=".json"
          multiple={false}
          on.files={for file in value { backups.restore(file) }}
        >
          <Icon name={icons.upload}/>"Restore a backup"
        </uploads.FileButton>
        <button class="ghost" on.click={backups.start_afresh()}>
          <Icon name={icons.trash}/>"Start over"
        </button>
      </div>
    </div>
  </dialog.Dialog>
}
