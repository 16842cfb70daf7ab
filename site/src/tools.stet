// The buttons in the corner of the sky.
import icons { Icon }
import router
import ./game
import ./rules/place { Place }
import ./sharing
import ./sheets
import ./sounds

// The address may name a desert that's still being searched for.
fn share() {
  place = Place.named(router.query("desert") else "") else game.place
  sharing.copy_link(place.link(), "this desert")
}

pub view Tools() {
  <nav class="tools" aria-label="Game">
    <button aria-label="Map" data-tip="Map" data-tip-keys="M" on.click={sheets.open(:map)}>
      <Icon name={icons.map}/><span class="wide-only">"Map"</span>
    </button>
    <button aria-label="Copy a link" data-tip="Copy a link to this desert" on.click={share()}>
      <Icon name={icons.link}/>
    </button>
    <button
      aria-label="Sound"
      data-tip="Sound"
      aria-pressed={not sounds.is_muted}
      on.click={sounds.toggle()}
    >
      <Icon name={if sounds.is_muted { icons.volume_x } else { icons.volume_2 }}/>
    </button>
    <button
      aria-label="How to play"
      data-tip="How to play"
      data-tip-keys="?"
      on.click={sheets.open(:primer)}
    >
      <Icon name={icons.circle_question_mark}/>
    </button>
  </nav>
}
