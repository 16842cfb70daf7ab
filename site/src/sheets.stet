// The dialogs that open over the game.
import icons { Icon }
import ./address
import ./atlas { Atlas }
import ./easel { Easel }
import ./presses
import ./primer { Primer }

pub table Sheet | title: Str {
  map           | "The journey"
  primer        | "How to play"
  easel         | "Draw your own"
}

var shown: Sheet? = none

pub fn open(sheet: Sheet) { @shown = sheet }
fn close() { @shown = none }

fn enter_desert() {
  close()
  address.reopen()
}

pub view Sheets() {
  if @shown is some(sheet) {
    <presses.Dialog
      class="leaf leaf-{sheet.name}"
      key={sheet.name}
      aria-label={sheet.title}
      on.close={close()}
    >
      <header>
        <h2>{sheet.title}</h2>
        <button class="icon" aria-label="Close" on.click={close()}><Icon name={icons.x}/></button>
      </header>
      match sheet {
        :map => <Atlas on.choose={enter_desert()}/>
        :primer => <Primer/>
        :easel => <Easel on.play={enter_desert()}/>
      }
    </presses.Dialog>
  }
}
