// The figure on the screen, with the handles that reshape it.
import widgets/toasts
import ../figure/frame { corner_point }
import ../figure/handles { Handle }
import ../figure/marks { Mark, Point, line }
import ../figure/policy_marks
import ../gestures { Pointer }
import ../rules/curve { Side, max_corners }
import ../rules/grid { Corner }
import ../workspace
import ./picture { Picture }

pub view Board(marks: [Mark]) {
  var is_over_handle = false

  <svg
    class="board"
    class.can-grab={@is_over_handle}
    class.dragging={gestures.is_dragging}
    viewBox="0 0 {frame.width} {frame.height}"
    role="group"
    aria-label="Supply and demand figure"
    on.pointerdown={press(event)}
    on.pointermove={
      gestures.move_to(pointer_of(event))
      @is_over_handle = handle_under(event) is not none
    }
    on.pointerup={
      gestures.let_go(event.id)
      focus_selected()
    }
    on.pointercancel={gestures.abandon()}
    on.dblclick={
      if handle_under(event)?.part is some(:corner(side, index)) {
        gestures.remove_corner(side, index)
      }
    }
  >
    <Picture marks={marks}/>
    <g class="handles">
      <PolicyHandle at={handles.policy_point(workspace.solution)}/>
      for side in Side.all { <CurveHandles side={side}/> }
    </g>
  </svg>
}

fn point_of(event: PointerEvent) -> Point {
  Point { x: event.x * frame.width / event.width, y: event.y * frame.width / event.width }
}

fn pointer_of(event: PointerEvent) -> Pointer {
  Pointer {
    id: event.id,
    in_figure: point_of(event),
    on_screen: Point { x: event.client_x, y: event.client_y },
  }
}

fn handle_under(event: PointerEvent) -> Handle? {
  reach_in_pixels = if event.touch { 22.0 } else { 15.0 }
  handles.handle_near(
    workspace.solution,
    point_of(event),
    reach_in_pixels * frame.width / event.width,
  )
}

fn press(event: PointerEvent) {
  if event.button != 0 or gestures.is_dragging { return }
  handle = handle_under(event) else return gestures.deselect()
  if handle.part is :bend(side, _) and workspace.current.curve(side).corners.size == max_corners {
    return toasts.show("A curve can have {max_corners} corners. Remove one to bend it here.")
  }

  gestures.grab(handle, pointer_of(event))
}

fn focus_selected() {
  if gestures.selected is some((side, index)) { Window.focus("corner-{side.name}-{index}") }
}

view PolicyHandle(at: Point) {
  if workspace.current.policy.kind.is_limit() {
    <path class="stem" d={line([policy_marks.ends(workspace.solution).1, at])}/>
  }
  <g class="policy-handle" transform="translate({at.x} {at.y})">
    <path d="M0,-14 14,0 0,14 -14,0Z"/>
    if workspace.current.policy.kind is :ceiling | :floor {
      <path class="arrows" d="M-4,-3 0,-7 4,-3M-4,3 0,7 4,3"/>
    } else {
      <path class="arrows" d="M-3,-4 -7,0 -3,4M3,-4 7,0 3,4"/>
    }
  </g>
}

view CurveHandles(side: Side) {
  curve = workspace.current.curve(side)

  <g class="handles-{side.name}">
    for index, corner in curve.corners key index {
      if index > 0 and handles.bend_point(workspace.solution, curve, index) is some(at) {
        <BendHandle side={side} index={index} at={at}/>
      }
      <CornerHandle side={side} index={index} corner={corner}/>
    }
  </g>
}

view BendHandle(side: Side, index: Size, at: Point) {
  fn add_corner() {
    gestures.add_corner(side, index, at)
    focus_selected()
  }

  <g
    class="bend"
    transform="translate({at.x} {at.y})"
    role="button"
    tabindex="0"
    aria-label="Bend {side.name} after corner {index}"
    on.keydown.enter={add_corner()}
    on.keydown.space.prevent={add_corner()}
  >
    <circle r={handles.plus_radius}/>
    <path d="M-4,0h8M0,-4v8"/>
  </g>
}

view CornerHandle(side: Side, index: Size, corner: Corner) {
  at = corner_point(corner)

  <circle
    id="corner-{side.name}-{index}"
    class="corner"
    class.selected={gestures.selected == (side, index)}
    cx={at.x}
    cy={at.y}
    r="7.5"
    role="button"
    tabindex="0"
    aria-label={describe(side, corner)}
    on.focus={gestures.select(side, index)}
    on.keydown={press_key(side, index, event)}
  />
}

fn press_key(side: Side, index: Size, event: KeyEvent) {
  match event.key {
    "ArrowLeft" => gestures.nudge(side, index, -1, 0)
    "ArrowRight" => gestures.nudge(side, index, 1, 0)
    "ArrowUp" => gestures.nudge(side, index, 0, 1)
    "ArrowDown" => gestures.nudge(side, index, 0, -1)
    "Delete" | "Backspace" => gestures.remove_corner(side, index)
    else => return
  }

  event.prevent_default()
}

fn describe(side: Side, corner: Corner) -> Text {
  axes = workspace.current.axes
  units = axes.units_at(corner.column).with_noun("unit", "units")
  "{side.label} corner at {units}, {workspace.solution.write(axes.price_at(corner.row))}"
}

// The line under the figure, which says what can be done next.
pub view Hint() {
  <div class="hint screen-only">
    if gestures.selected is some((side, index)) {
      curve = workspace.current.curve(side)
      <strong>{describe(side, curve.corners[index])}</strong>
      <span class="muted wide-only">"The arrow keys move it too."</span>
      if not curve.is_end(index) {
        <button class="small" on.click={gestures.remove_corner(side, index)}>
          "Remove corner"
        </button>
      }
    } else {
      <span class="muted">
        "Drag a corner ○, pull a line to bend it, or drag the diamond ◆ to move the policy."
      </span>
    }
  </div>
}
