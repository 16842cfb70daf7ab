// The buttons in the corner of the sky.
import icons { Icon }
import ./sheets

pub view Tools() {
  <nav class="tools" aria-label="Game">
    <button aria-label="Map" data-tip="Map" data-tip-keys="M" on.click={sheets.open(:map)}>
      <Icon name={icons.map}/><span class="wide-only">"Map"</span>
    </button>
  </nav>
}
