// The map, from which any desert can be chosen.
import ./beyond { Beyond }
import ./game
import ./miniature { Miniature }
import ./rules/journey { Hour, Level, levels }
import ./rules/place { Place, Stop }
import ./rules/words
import ./stars { Stars }

pub view Atlas(on.choose) {
  <p class="total">{words.tally(game.logbook)}</p>
  <Beyond on.choose={on.choose()}/>
  for hour in Hour.all {
    <section>
      <h3>{hour.title}</h3>
      <div class="stops">
        for i, level in levels if level.hour == hour key i {
          <Card stop={i + 1} level={level} on.choose={on.choose()}/>
        }
      </div>
    </section>
  }
}

view Card(stop: Stop, level: Level, on.choose) {
  live is_open = game.place == :journey(stop)

  <a
    class="stop"
    href={Place.journey(stop).link()}
    aria-current={if @is_open { "page" }}
    autofocus={@is_open}
    on.click={on.choose()}
  >
    <Miniature scene={level.desert.start} hour={level.hour}/>
    <span class="name">"{stop}. {level.title}"</span>
    <Stars count={game.logbook.stars_at(stop)}/>
  </a>
}
