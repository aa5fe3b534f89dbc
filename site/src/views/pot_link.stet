import ../art/plant { Plant }
import ../rules/pot { Pot }

// A pot's picture and name, as a button.
pub view PotLink(pot: Pot, on.click) {
  <button class="plain pot-link" on.click={on.click()}>
    <span class="thumbnail"><Plant planting={pot.planting} seed={pot.id}/></span>
    <strong>{pot.name}</strong>
  </button>
}
