// Draws a figure's marks on the screen.
import ../figure/marks { Mark, font }
import ../figure/palette

pub view Picture(marks: [Mark]) {
  <defs>
    for i, hatching in palette.hatchings key i {
      <pattern id={hatching.id} width="8" height="8" patternUnits="userSpaceOnUse">
        <path d={hatching.path} stroke={hatching.color} stroke-width={hatching.width}/>
      </pattern>
    }
  </defs>
  <g class="picture" font-family={font} stroke-linejoin="round">
    for i, mark in marks key i {
      match mark {
        :outline(outline) => <path
          class={outline.name}
          d={outline.path}
          fill={outline.fill}
          fill-opacity={outline.opacity}
          stroke={outline.stroke}
          stroke-width={outline.width}
          stroke-dasharray={outline.dashes}
        />
        :label(label) => <text
          class={label.name}
          x={label.at.x}
          y={label.at.y}
          text-anchor={label.anchor}
          font-size={label.size}
          font-weight={label.weight()}
          fill={label.color}
        >
          {label.text}
        </text>
      }
    }
  </g>
}
