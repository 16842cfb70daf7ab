// The part of the map that leads off the journey.
import icons { Icon }
import locale
import router
import time
import ./game
import ./rules/place { Place, wild_count }
import ./sheets

pub view Beyond(on.choose) {
  var today = Place.daily(locale.local_date(Clock.now()) else time.date(Clock.now()))

  fn go(place: Place) {
    router.push(place.link())
    on.choose()
  }

  <div class="beyond">
    <button on.click={go(@today)}>
      <Icon name={icons.sun}/>
      <strong>"Today's desert"</strong>
      <small>
        match game.logbook.best(@today) {
          some(steps) => "Crossed in {steps} steps"
          none => "The same one for everybody"
        }
      </small>
    </button>
    <button on.click={go(:wild(1 + Random.below(wild_count)))}>
      <Icon name={icons.dices}/>
      <strong>"Uncharted desert"</strong>
      <small>"A new one every time"</small>
    </button>
    <button on.click={sheets.open(:easel)}>
      <Icon name={icons.pencil}/>
      <strong>"Draw your own"</strong>
      <small>"And send it to a friend"</small>
    </button>
  </div>
}
