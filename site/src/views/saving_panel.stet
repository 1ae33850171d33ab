// The ways to take the exam away.
import icons { Icon }
import ../exam_workspace
import ../figure/figure { Look }
import ../figure/palette { Palette }
import ../report/exam_file { Contents }
import ../rules/paper { Paper }
import ../version_finder
import ./figure_bar { ColorSwitch }

pub view SavingPanel(edit look: Look) {
  live papers = paper.papers(exam_workspace.current, version_finder.found)

  <section class="panel">
    <h2>"Printing"</h2>
    <ColorSwitch look={edit @look}/>
    <div class="row">
      for contents in Contents.all {
        <button
          class.primary={contents == :papers}
          disabled={@papers is none}
          on.click={save(@papers else return, contents, @look.colors)}
        >
          <Icon name={icons.download}/>"Save the {contents.name}"
        </button>
      }
    </div>
  </section>
}

// A long title is cut short, or the browser would cut off the word that tells the keys apart.
fn save(papers: [Paper], contents: Contents, colors: Palette) {
  name = "{exam_file.heading(exam_workspace.current.title).first_bytes(150)} ({contents.name}).html"
  html = exam_file.document(papers, contents, colors)
  Files.download(Files.from_bytes(name, "text/html", html.text()))
}
