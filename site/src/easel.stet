// Where a player draws a desert of their own. It can be played once a route has been found.
import icons { Icon }
import widgets/toasts
import ./board { Board }
import ./errands
import ./rules/desert { Desert }
import ./rules/grid { Cell }
import ./rules/place { Place }
import ./rules/sketch { Objection, Piece, Sips, Sketch, most_water }
import ./rules/words
import ./saving/saves

live sketch = saves.drawing else Sketch.starter()

fn keep(drawing: Sketch) { saves.write_drawing(drawing) }

// Each drawing that leaves the board is offered back, even one that made way for another.
action start_over() {
  overlap if running

  var wanted = Sketch.starter(), notice = "The drawing was wiped."
  loop {
    removed = @sketch
    keep(wanted)
    if removed == Sketch.starter() { return }
    if not await toasts.show_with_button(notice, "Bring it back") { return }
    wanted = removed
    notice = "The other drawing was put aside."
  }
}

type Trial = searching | passed(Desert) | failed

pub view Easel(on.play) {
  var piece = Piece.rock
  var objection: Objection? = none
  var trial = Trial.searching

  task try_out {
    restart on @sketch

    @objection = none
    @trial = :searching
    drawn = @sketch
    @trial = match await errands.run(() => drawn.desert()) {
      some(desert) => :passed(desert)
      none => :failed
    }
  }

  fn put(cell: Cell) {
    changed = @sketch.after_placing(@piece, cell) catch refused {
      @objection = refused
      return
    }

    @objection = none
    keep(changed)
  }

  <p class="lead">"Choose a piece, then a cell. Wall pieces in a line join up."</p>
  <div class="easel">
    <Palette piece={edit @piece}/>
    <Board sketch={@sketch} on.pick={put(value)}/>
  </div>
  <div class="outcome">
    <Finding trial={@trial} objection={@objection}/>
    <CanteenField/>
    <button disabled={@sketch == Sketch.starter()} on.click={start_over()}>"Start over"</button>
    if @trial is :passed(_) {
      <a class="button primary" href={Place.drawn(@sketch.code()).link()} on.click={on.play()}>
        "Play it"<Icon name={icons.arrow_right}/>
      </a>
    } else {
      <button class="primary" disabled>"Play it"<Icon name={icons.arrow_right}/></button>
    }
  </div>
}

view Palette(edit piece: Piece) {
  <div class="pieces" role="group" aria-label="What to place">
    for choice in Piece.all {
      <button aria-pressed={choice == @piece} on.click={@piece = choice}>{choice.label}</button>
    }
  </div>
}

view CanteenField() {
  <label class="sips">
    <span>"Canteen"</span>
    <select value={@sketch.canteen} on.change={keep(@sketch.with_canteen(value))}>
      <option value="">"Automatic"</option>
      for sips in 1..=most_water { <option value="{sips}">"{sips}"</option> }
    </select>
  </label>
}

view Finding(trial: Trial, objection: Objection?) {
  <p class="finding" role="status" class.warning={objection is not none or trial == :failed}>
    if objection is some(refused) {
      {words.objection(refused)}
    } else {
      match trial {
        :searching => "Looking for a route…"
        :passed(desert) => "{words.prospectus(desert)}"
        :failed => "{words.no_route(@sketch.canteen)}"
      }
    }
  </p>
}
