import ./samples { exam_of, example, textbook, three_questions }
import ./examples

test "an exam is worth its questions' marks" {
  expect Exam().marks() == 0 and three_questions().marks() == 35
  expect exam_of(examples.all()).marks() == 91
}

test "an eleventh question is refused" {
  var full = exam_of(List.filled(10, example("coffee")))
  expect full.add(example("Rent")) fails Refusal.exam_is_full
  expect full.questions.size == 10
}

type Place = Int where 0 <= it <= 3
type Step = add(Place) | remove(Place) | move(Place, Place) | replace(Place, Place)

fn figure(place: Place) -> Sketch { textbook(:tax, 300 * place) }

test "an exam's questions agree with a plain list" (steps: List<Step>) {
  var built = Exam(), model = List<Sketch>()
  for step in steps {
    match step {
      :add(which) => if model.size < 10 {
        built.add(figure(which))
        model.push(figure(which))
      }
      :remove(at) => if at < model.size {
        built.remove(built.questions[at].id)
        _ = model.remove(at)
      }
      :move(from, to) => if max(from, to) < model.size {
        built.move(built.questions[from].id, to)
        for i in from..to { model.swap(i, i + 1) }
        for i in reverse to..from { model.swap(i, i + 1) }
      }
      :replace(at, which) => if at < model.size {
        built.update(built.questions[at].replaced(figure(which)))
        model[at] = figure(which)
      }
    }

    expect built.questions.map(it => it.sketch) == model
  }
}
