// How far an unfinished walk has got, if this place has one.
import ./rules/place { Place }
import ./rules/unfinished { Unfinished }
import ./rules/words

pub view Progress(place: Place, walks: [Unfinished]) {
  if walks.first_where(walk => walk.place == place) is some(walk) {
    <span class="progress">"{words.steps(walk.step_count)} in"</span>
  }
}
