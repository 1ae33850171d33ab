// The ways to take a figure and its answers away.
import browser
import icons { Icon }
import widgets/menus { Menu, MenuItem }
import widgets/toasts
import ../figure/figure { Look }
import ../figure/png
import ../figure/svg
import ../report/file_name
import ../report/handout
import ../rules/link
import ../workspace

pub view ExportMenu(look: Look) {
  <Menu class="primary">
    view label() { <Icon name={icons.download}/>"Export" }
    <MenuItem on.click={Window.print()}>
      <Icon name={icons.printer}/>"Print the figure and table"
    </MenuItem>
    <MenuItem on.click={save_handout(look)}>
      <Icon name={icons.files}/>"Save the question and its key"
    </MenuItem>
    <MenuItem on.click={save_png(look)}>
      <Icon name={icons.image}/>"Save the figure as PNG"
    </MenuItem>
    <MenuItem on.click={Files.download(svg_file(look))}>
      <Icon name={icons.spline}/>"Save the figure as SVG"
    </MenuItem>
    <MenuItem on.click={copy_text("answer table", handout.table_text(workspace.solution))}>
      <Icon name={icons.sheet}/>"Copy the answer table"
    </MenuItem>
    <MenuItem on.click={copy_text("link", address(link.write(workspace.current)))}>
      <Icon name={icons.link}/>"Copy a link to this sketch"
    </MenuItem>
  </Menu>
}

fn name_for(contents: Str, extension: Str) -> Text {
  file_name.write(workspace.current.wording.title, " ({contents}).{extension}")
}

fn figure_name(look: Look, extension: Str) -> Text {
  name_for(if look.is_question { "question" } else { "key" }, extension)
}

fn save_handout(look: Look) {
  html = handout.document(workspace.solution, look.colors)
  Files.download(Files.from_bytes(name_for("question and key", "html"), "text/html", html.text()))
}

fn svg_file(look: Look) -> File {
  picture = svg.write(figure.draw(workspace.solution, look))
  Files.from_bytes(figure_name(look, "svg"), "image/svg+xml", picture.xml())
}

action save_png(look: Look) {
  queue if running

  name = figure_name(look, "png")
  canvas = png.paint(figure.draw(workspace.solution, look))
  picture = await canvas.convert_to_blob() catch _ {
    return toasts.show("This browser couldn't make a PNG. Save it as SVG instead.", kind: :error)
  }

  Files.download(File([picture], name, type: "image/png"))
}

pub action copy_text(name: Text, text: Text) {
  queue if running

  if await Clipboard.write(text) {
    toasts.show("The {name} is on the clipboard.", kind: :success)
  } else {
    toasts.show("This browser wouldn't copy the {name}.", kind: :error)
  }
}

pub fn address(fragment: Str) -> Text { "{window.origin}{window.location.pathname}#{fragment}" }
