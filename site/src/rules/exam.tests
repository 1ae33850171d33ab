import ./blanks { Blank }
import ./samples {
  exam_of, example, press_on, textbook, three_questions, try_another, versions_found,
}
import ./examples

test "an exam is worth its questions' marks" {
  expect Exam().marks() == 0 and three_questions().marks() == 35
  expect exam_of(examples.all()).marks() == 91
}

test "an eleventh question is refused" {
  var full = exam_of(List.filled(10, example("coffee")))
  expect full.add(example("Rent")) fails Refusal.exam_is_full
  expect full.questions.size == 10
}

type Place = Int where 0 <= it <= 3
type Step = add(Place) | remove(Place) | move(Place, Place) | replace(Place, Place)

fn figure(place: Place) -> Sketch { textbook(:tax, 300 * place) }

test "an exam's questions agree with a plain list" (steps: List<Step>) {
  var built = Exam(), model = List<Sketch>()
  for step in steps {
    match step {
      :add(which) => if model.size < 10 {
        built.add(figure(which))
        model.push(figure(which))
      }
      :remove(at) => if at < model.size {
        built.remove(built.questions[at].id)
        _ = model.remove(at)
      }
      :move(from, to) => if max(from, to) < model.size {
        built.move(built.questions[from].id, to)
        for i in from..to { model.swap(i, i + 1) }
        for i in reverse to..from { model.swap(i, i + 1) }
      }
      :replace(at, which) => if at < model.size {
        built.update(built.questions[at].replaced(figure(which)))
        model[at] = figure(which)
      }
    }

    expect built.questions.map(it => it.sketch) == model
  }
}

// For each question, its figures from A on.
fn figures(exam: Exam, found: [Versions]) -> List<List<Sketch>> {
  exam.questions.map(it => Version.all.filter_map(version => it.in_version(version, found)?.sketch))
}

fn twins() -> Exam {
  var built = exam_of([example("coffee"), example("coffee")])
  built.set_version_count(3)
  built
}

test "a swap changes one version of one question, even if another has the same sketch" {
  var built = twins()
  (found, at, version) = (versions_found(built), each(0, 1), each(Version.b, Version.c))
  var expected = figures(built, found)
  (press, sketch) = press_on(built, at, version, found)
  built.swap(press, sketch, found)
  expect expected[at][Int(version)] != sketch
  expected[at][Int(version)] = sketch
  expect figures(built, found) == expected and built.marks() == 22
}

test "a figure that was picked stays until its question gets a different sketch" {
  var built = twins()
  (found, lost) = (versions_found(built), Blank { column: :policy, measure: :lost })
  try_another(edit built, 0, :b, found)
  (picked, question) = (built.questions[0].picked, built.questions[0])
  expect picked is not none
  for kept in [
    question.asking(lost, 9),
    question.without(lost),
    question.replaced(example("coffee")),
  ] {
    expect kept.picked == picked
  }

  other = each(
    example("coffee").with_amount(300),
    example("coffee").with_wording(sketch.Wording {}),
    example("Rent"),
  )

  expect question.replaced(other) == Question(question.id, other)
}

type Meanwhile = removed | replaced | swapped | unswapped | fewer_versions

test "a figure that comes after its question has moved on changes nothing" (change: Meanwhile) {
  var built = twins()
  found = versions_found(built)
  try_another(edit built, 0, :b, found)
  (press, sketch) = press_on(built, 0, :c, found)
  expect built.is_waiting_for(press, found)
  match change {
    :removed => built.remove(press.id)
    :replaced => built.update(built.questions[0].replaced(example("coffee").with_amount(300)))
    :swapped => try_another(edit built, 0, :b, found)
    :unswapped => built = twins()
    :fewer_versions => built.set_version_count(2)
  }

  before = copy built
  built.swap(press, sketch, found)
  expect built == before and not built.is_waiting_for(press, found)
}
