import ./figure/figure
import ./figure/frame
import ./rules/examples
import ./views/picture { Picture }

view Page() {
  <main class="flow">
    <svg viewBox="0 0 {frame.width} {frame.height}" role="img" aria-label="Supply and demand">
      <Picture marks={figure.draw(examples.first().solve(), :color)}/>
    </svg>
  </main>
}
