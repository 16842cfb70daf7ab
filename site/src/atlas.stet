// The map, from which any desert can be chosen.
import ./beyond { Beyond }
import ./game
import ./miniature { Miniature }
import ./progress { Progress }
import ./rules/journey { Hour, Level, levels }
import ./rules/place { Place, Stop }
import ./rules/unfinished { Unfinished }
import ./rules/words
import ./saving/saves
import ./saving/shelf
import ./stars { Stars }

pub view Atlas(on.choose) {
  var walks = shelf.unfinished()
  live other_tabs = saves.watch_walks(on.outside_change: @walks = shelf.unfinished())

  <p class="total">{words.tally(saves.logbook)}</p>
  <Beyond walks={@walks} on.choose={on.choose()}/>
  for hour in Hour.all {
    <section>
      <h3>{hour.title}</h3>
      <div class="stops">
        for i, level in levels if level.hour == hour key i {
          <Card stop={i + 1} level={level} walks={@walks} on.choose={on.choose()}/>
        }
      </div>
    </section>
  }
}

view Card(stop: Stop, level: Level, walks: [Unfinished], on.choose) {
  live is_open = game.place == :journey(stop)

  <a
    class="stop"
    href={Place.journey(stop).link()}
    aria-current={if @is_open { "page" }}
    autofocus={@is_open}
    on.click={on.choose()}
  >
    <Miniature scene={level.desert.start} hour={level.hour}/>
    <span class="name">"{stop}. {level.title}"</span>
    <span class="marks">
      <Stars count={saves.logbook.stars_at(stop)}/>
      <Progress place={:journey(stop)} walks={walks}/>
    </span>
  </a>
}
