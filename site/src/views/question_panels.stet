// One question, in the version that's picked: its figure, its blanks, and its parts' answers.
import icons { Icon }
import extra/data_table
import widgets/tabs
import ../exam_store
import ../exam_workspace
import ../figure/figure { Look }
import ../figure/frame
import ../figure/palette { Palette }
import ../report/answers { Row }
import ../report/parts { in_marks }
import ../report/story
import ../rules/blanks { Blank, Column }
import ../rules/question { Question }
import ../rules/sketch { Sketch }
import ../rules/versions { Version }
import ../version_finder
import ./answer_table { Worked }
import ./picture { Picture }
import ./unbroken { Unbroken }

pub view QuestionPanels(question: Question, number: Int, edit version: Version, colors: Palette) {
  live offered = exam_store.current.versions()
  live chosen = if @offered.has(@version) { @version } else { Version.a }
  live shown = question.in_version(@chosen, version_finder.found)

  <section class="panel preview light">
    <header>
      <h2>"Question {number} " <small class="muted">"({in_marks(question.marks())})"</small></h2>
      <tabs.Tabs
        id="version"
        aria-label="Version to view"
        items={@offered}
        selected={@chosen}
        on.select={@version = value}
      >
        view label(it) { "Version {it.letter}" }
      </tabs.Tabs>
    </header>
    <tabs.Panel id="version">
      if @shown is some(it) {
        <Key sketch={it.sketch} colors={colors}>
          if @chosen != :a { <TryAnother question={question} version={@chosen}/> }
        </Key>
      } else if question.versions_in(version_finder.found) is none {
        <p class="muted">"Looking for version {@chosen.letter}…"</p>
      } else {
        <p>"No version {@chosen.letter} of this question was found."</p>
      }
    </tabs.Panel>
  </section>
  if @shown is some(it) {
    <Choices question={it}/>
    <Parts question={it} number={number}/>
  }
}

// It's never disabled outright, since it would then lose the keyboard's focus at each press.
view TryAnother(question: Question, version: Version) {
  is_looking = version_finder.is_looking_for(question.id)

  <button
    class="small try-another screen-only"
    aria-disabled={is_looking}
    on.click={version_finder.try_another(question, version)}
  >
    if is_looking { <span class="spinner"></span> } else { <Icon name={icons.refresh_cw}/> }
    "Try another"
  </button>
}

view Key(sketch: Sketch, colors: Palette, children: view()) {
  live solution = sketch.solve()
  live drawn = figure.draw(@solution, Look { colors })

  <div class="key-figure">
    <svg viewBox="0 0 {frame.width} {frame.height}" role="img" aria-label={story.describe(sketch)}>
      <Picture marks={@drawn}/>
    </svg>
    children()
  </div>
  <p class="story"><Unbroken text={story.tell(@solution)}/></p>
  for note in story.notes(@solution) { <p class="note muted"><Unbroken text={note}/></p> }
}

view Parts(question: Question, number: Int) {
  <section class="panel">
    <h2>"Parts and answers"</h2>
    <ol class="parts">
      for part in parts.written(question, number) key part.number {
        <li>
          <strong class="part-number">{part.number}</strong>
          <div>
            <p>{part.sentence}</p>
            <Worked answer={part.answer} class="part-answer"/>
          </div>
          <small class="muted part-marks">{in_marks(part.marks)}</small>
        </li>
      }
    </ol>
  </section>
}

view Choices(question: Question) {
  live solution = question.sketch.solve()
  live table = data_table.table(
    answers.rows(@solution),
    row => row.label,
    answer_table.columns(@solution, false),
  )

  <section class="panel choices">
    <h2>"What's asked"</h2>
    <p class="muted">"Tick the blanks to ask, and give each from 1 to 9 marks."</p>
    <data_table.Table table={@table} label="What's asked">
      view cell(row, field) {
        match field {
          "label" => <strong>{row.label}</strong>
          "before" => <Choice question={question} row={row} column={:free}/>
          "after" => <Choice question={question} row={row} column={:policy}/>
          else => <Choice question={question} row={row} column={:change}/>
        }
      }
    </data_table.Table>
  </section>
}

table column_name(column: Column) -> Str {
  :free   => "in the free market"
  :policy => "with the policy"
  :change => "as a change"
}

view Choice(question: Question, row: Row, column: Column) {
  blank = Blank { column, measure: row.measure }
  (name, answer) = ("{row.label} {column_name(column)}", parts.answer(blank, [row]).value)

  <div class="choice">
    <label>
      <input
        type="checkbox"
        aria-label={name}
        checked={question.asked.has(blank)}
        disabled={answer.is_empty()}
        on.change={exam_workspace.choose(question.id, blank, checked)}
      />
      if answer.is_empty() {
        <span class="muted">"No answer"</span>
      } else {
        <span><Unbroken text={answer}/></span>
      }
    </label>
    if question.asked.get(blank) is some(marks) {
      <span class="input">
        <input
          inputmode="numeric"
          aria-label="Marks for {name}"
          value="{marks}"
          on.change={exam_workspace.set_marks(question.id, blank, value)}
        />
        <small>
          if marks == 1 { "mark" } else { "marks" }
        </small>
      </span>
    }
  </div>
}
