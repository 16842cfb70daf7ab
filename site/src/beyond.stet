// The part of the map that leads off the journey.
import icons { Icon }
import locale
import router
import time
import ./game
import ./progress { Progress }
import ./rules/place { Place, wild_count }
import ./rules/unfinished { Unfinished, latest_off_the_journey }
import ./saving/saves
import ./sheets

pub view Beyond(walks: [Unfinished], on.choose) {
  var today = Place.daily(locale.local_date(Clock.now()) else time.date(Clock.now()))
  live latest = latest_off_the_journey(walks)

  fn go(place: Place) {
    router.push(place.link())
    on.choose()
  }

  <div class="beyond">
    <button on.click={go(@today)}>
      <Icon name={icons.sun}/>
      <strong>"Today's desert"</strong>
      <small>
        match saves.logbook.best(@today) {
          some(steps) => "Crossed in {steps} steps"
          none => "The same one for everybody"
        }
      </small>
      <Progress place={@today} walks={walks}/>
    </button>
    <button on.click={go(:wild(1 + Random.below(wild_count)))}>
      <Icon name={icons.dices}/>
      <strong>"Uncharted desert"</strong>
      <small>"A new one every time"</small>
    </button>
    <button on.click={sheets.open(:easel)}>
      <Icon name={icons.pencil}/>
      <strong>"Draw your own"</strong>
      <small>"And send it to a friend"</small>
    </button>
  </div>
  if not @latest.is_empty() {
    <h3>"Unfinished, off the journey"</h3>
    <div class="unfinished">
      for walk in @latest key walk.place.name() {
        <a href={walk.place.link()} on.click={on.choose()}>
          "{walk.place.caption()} "<Progress place={walk.place} walks={@latest}/>
        </a>
      }
    </div>
  }
}
