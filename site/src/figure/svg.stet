// Writes a figure's marks as an SVG picture that needs no style sheet.
import markup
import ./frame
import ./marks { Mark }
import ./palette { Hatching }

pub fn write(drawn: [Mark]) -> Html {
  """
    <svg xmlns="http://www.w3.org/2000/svg" viewBox="0 0 {frame.width} {frame.height}"
      width="{frame.width}" height="{frame.height}"
      font-family="{marks.font}" stroke-linejoin="round">
    <defs>{palette.hatchings.map(pattern)}</defs>
    <rect width="100%" height="100%" fill="#fff"/>
    {drawn.map(element)}
    </svg>
    """
}

fn pattern(hatching: Hatching) -> Html {
  """
    <pattern id="{hatching.id}" width="8" height="8" patternUnits="userSpaceOnUse">
    <path d="{hatching.path}" stroke="{hatching.color}" stroke-width="{hatching.width}"/>
    </pattern>
    """
}

fn element(mark: Mark) -> Html {
  match mark {
    :outline(it) => """
      <path d="{it.path}" fill="{it.fill}" fill-opacity="{it.opacity}"
        stroke="{it.stroke}" stroke-width="{it.width}" stroke-dasharray="{it.dashes}"/>
      """
    :label(it) => """
      <text x="{it.at.x}" y="{it.at.y}" text-anchor="{it.anchor}"
        font-size="{it.size}" font-weight="{it.weight()}" fill="{it.color}">{it.text}</text>
      """
  }
}
