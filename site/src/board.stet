// A sketch's picture, with a button over each cell.
import widgets/list_keys
import ./art/brush { Point }
import ./art/camera { Camera, size_of }
import ./miniature { Miniature }
import ./rules/grid { Cell }
import ./rules/sketch { Sketch, ground }

pub view Board(sketch: Sketch, on.pick: Cell) {
  // The Tab key stops at only this cell, and the arrows move from it.
  var cursor = Cell { x: 0, y: 0 }

  fn move_cursor(event: KeyEvent) {
    x = moved(@cursor.x, ground.width(), event.key, :row)
    y = moved(@cursor.y, ground.height(), event.key, :column)
    if (Cell { x, y }) == @cursor { return }
    event.prevent_default()
    Window.focus("cell-{x}-{y}")
  }

  camera = Camera.framing([sketch.scene])
  corner = camera.to_screen(Point {}, camera.size)

  <div class="board" style.--shape={camera.size.x / camera.size.y}>
    <Miniature scene={sketch.scene} hour={:dusk}/>
    <div
      class="cells"
      style.left="{100.0 * corner.x / camera.size.x}%"
      style.top="{100.0 * corner.y / camera.size.y}%"
      style.width="{100.0 * size_of(ground).x / camera.size.x}%"
      style.height="{100.0 * size_of(ground).y / camera.size.y}%"
      style.--columns={ground.width()}
      on.keydown={move_cursor(event)}
    >
      for i, cell in ground.cells() key i {
        <button
          id="cell-{cell.x}-{cell.y}"
          class="plain"
          aria-label="Column {cell.x + 1}, row {cell.y + 1}"
          aria-description={sketch.at(cell).label}
          tabindex={if cell == @cursor { 0 } else { -1 }}
          on.focus={@cursor = cell}
          on.click={on.pick(cell)}
        ></button>
      }
    </div>
  </div>
}

fn moved(position: Int, count: Int, key: Str, axis: list_keys.Axis) -> Int {
  move = list_keys.move_for(key, axis) else return position
  list_keys.item_after(move, position, count, :stop, _ => true) else position
}
