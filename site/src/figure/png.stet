// Paints a figure's marks on a canvas, to save as a PNG.
import browser
import ./frame
import ./marks { Label, Mark, Outline }
import ./palette { Hatching }

// This gives over 300 dots to the inch at the width of a page.
const scale = 3.0

type Pen = OffscreenCanvasRenderingContext2D

pub fn paint(drawn: [Mark]) -> OffscreenCanvas {
  pen = new_pen(frame.width, frame.height)
  pen.fill_style = "#fff"
  pen.fill_rect(0, 0, frame.width, frame.height)
  pen.line_join = :round
  for mark in drawn {
    match mark {
      :outline(outline) => paint_outline(pen, outline)
      :label(label) => paint_label(pen, label)
    }
  }

  pen.canvas
}

fn new_pen(width: F64, height: F64) -> Pen {
  canvas = OffscreenCanvas(width * scale, height * scale)
  pen = canvas.get_context("2d") else panic("a new canvas can be drawn on")
  pen.scale(scale, scale)
  pen
}

fn paint_outline(pen: Pen, outline: Outline) {
  if outline.fill != "none" { fill(pen, outline) }
  if outline.stroke == "none" { return }
  pen.stroke_style = outline.stroke
  pen.line_width = outline.width
  pen.set_line_dash(outline.dashes.words().list().filter_map(length => length.to_float()))
  pen.stroke(Path2D(outline.path))
}

fn fill(pen: Pen, outline: Outline) {
  if palette.hatchings.first_where(it => outline.fill == "url(#{it.id})") is some(hatching) {
    pen.fill_style = pattern(hatching)
  } else {
    pen.fill_style = outline.fill
  }

  pen.global_alpha = outline.opacity
  pen.fill(Path2D(outline.path))
  pen.global_alpha = 1
}

fn pattern(hatching: Hatching) -> CanvasPattern {
  tile = new_pen(8.0, 8.0)
  tile.stroke_style = hatching.color
  tile.line_width = hatching.width
  tile.stroke(Path2D(hatching.path))
  repeated = tile.create_pattern(tile.canvas, "repeat") else panic("a tile can be repeated")

  // The tile is already enlarged, and the figure's pen would enlarge it again.
  repeated.set_transform(a: 1.0 / scale, d: 1.0 / scale)
  repeated
}

fn paint_label(pen: Pen, label: Label) {
  pen.font = "{label.weight()} {label.size}px {marks.font}"
  pen.fill_style = label.color
  pen.text_align = match label.anchor {
    "start" => :start
    "end" => :end
    else => :center
  }

  pen.fill_text(label.text, label.at.x, label.at.y)
}
