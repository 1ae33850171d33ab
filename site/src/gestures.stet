// What the pointer is holding, and which corner is selected.
import ./figure/handles { Drag, Handle }
import ./figure/marks { Point }
import ./rules/curve { Curve, Side }
import ./rules/grid { Corner }
import ./workspace

data Hold { drag: Drag, pointer_id: Int }

var hold: Hold? = none

// A corner is known by its place, so that Undo can't leave some other corner selected.
var selected_place: (Side, Corner)? = none

pub live selected = find_corner(@selected_place)

// Anything that ends the preview, such as Undo or Escape, ends the drag too.
pub live is_dragging = @hold is not none and workspace.is_previewing

fn find_corner(place: (Side, Corner)?) -> (Side, Size)? {
  (side, corner) = try place
  (side, try workspace.current.curve(side).corners.find(corner))
}

pub fn select(side: Side, index: Size) {
  @selected_place = workspace.current.curve(side).corners.get(index).map(corner => (side, corner))
}

pub fn deselect() { @selected_place = none }

pub fn grab(handle: Handle, pointer: Point, pointer_id: Int) {
  workspace.keep_preview()
  deselect()
  @hold = Hold { drag: Drag(workspace.current, handle, pointer), pointer_id }
  workspace.preview(workspace.current)
  move_to(pointer, pointer_id)
}

pub fn move_to(pointer: Point, pointer_id: Int) {
  held = @hold else return
  if not @is_dragging or held.pointer_id != pointer_id { return }
  workspace.preview(held.drag.to(pointer) else return)
  if held.drag.handle.part is :corner(side, index) | :bend(side, index) { select(side, index) }
}

pub fn let_go(pointer_id: Int) {
  if @hold?.pointer_id != pointer_id { return }
  @hold = none
  workspace.keep_preview()
}

pub fn abandon() {
  if @is_dragging { workspace.cancel_preview() }
  @hold = none
}

pub fn nudge(side: Side, index: Size, right: Int, up: Int) {
  if reshape(workspace.current.curve(side).nudged(index, right, up)) { select(side, index) }
}

pub fn add_corner(side: Side, index: Size, at: Corner) {
  if reshape(workspace.current.curve(side).bent(index, at)) { select(side, index) }
}

pub fn remove_corner(side: Side, index: Size) {
  if reshape(workspace.current.curve(side).straightened(index)) { deselect() }
}

fn reshape(curve: Curve?) -> Bool {
  workspace.change(workspace.current.with_curve(curve else return false))
  true
}
