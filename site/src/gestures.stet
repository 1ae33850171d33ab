// What the pointer is holding, and which corner is selected.
import ./figure/frame { nearest_corner }
import ./figure/handles { Drag, Handle }
import ./figure/marks { Point }
import ./rules/curve { Curve, Side }
import ./rules/grid { Corner }
import ./workspace

// A press is only a click until it has moved this many pixels of the screen.
const least_pull = 4.0

pub data Pointer { id: Int, in_figure: Point, on_screen: Point }

// `plus` is the + mark that was pressed, if one was.
data Hold { drag: Drag, press: Pointer, plus: Handle?, is_pulled: Bool = false }

var hold: Hold? = none

// A corner is known by its place, so that Undo can't leave some other corner selected.
var selected_place: (Side, Corner)? = none

pub live selected = find_corner(@selected_place)

// Anything that ends the preview, such as Undo or Escape, ends the drag too.
pub live is_dragging = @hold is not none and workspace.is_previewing

fn find_corner(place: (Side, Corner)?) -> (Side, Size)? {
  (side, corner) = try place
  (side, try workspace.current.curve(side).corners.find(corner))
}

pub fn select(side: Side, index: Size) {
  @selected_place = workspace.current.curve(side).corners.get(index).map(corner => (side, corner))
}

pub fn deselect() { @selected_place = none }

pub fn grab(handle: Handle, press: Pointer) {
  workspace.keep_preview()
  if handle.part is :corner(side, index) { select(side, index) } else { deselect() }
  @hold = Hold {
    drag: Drag(workspace.current, handle, press.in_figure),
    press,
    plus: if handle.part is :corner(_, _) {
      none
    } else {
      handles.plus_under(workspace.solution, press.in_figure)
    },
  }

  workspace.preview(workspace.current)
}

pub fn move_to(pointer: Pointer) {
  held = @hold else return
  if not @is_dragging or held.press.id != pointer.id { return }
  if not held.is_pulled {
    if pointer.on_screen.distance_to(held.press.on_screen) < least_pull { return }
    @hold = Hold { ..held, is_pulled: true }
  }

  workspace.preview(held.drag.to(pointer.in_figure) else return)
  if held.drag.handle.part is :corner(side, index) | :bend(side, index) { select(side, index) }
}

pub fn let_go(pointer_id: Int) {
  held = @hold else return
  if held.press.id != pointer_id { return }
  is_click = @is_dragging and not held.is_pulled
  if is_click and held.plus is some(Handle { part: :bend(side, index), at }) {
    add_corner(side, index, at)
  }

  @hold = none
  workspace.keep_preview()
}

pub fn abandon() {
  if @is_dragging { workspace.cancel_preview() }
  @hold = none
}

pub fn nudge(side: Side, index: Size, right: Int, up: Int) {
  if reshape(workspace.current.curve(side).nudged(index, right, up)) { select(side, index) }
}

pub fn add_corner(side: Side, index: Size, at: Point) {
  if reshape(workspace.current.curve(side).bent(index, nearest_corner(at))) { select(side, index) }
}

pub fn remove_corner(side: Side, index: Size) {
  if reshape(workspace.current.curve(side).straightened(index)) { deselect() }
}

fn reshape(curve: Curve?) -> Bool {
  workspace.change(workspace.current.with_curve(curve else return false))
  true
}
