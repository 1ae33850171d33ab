// One question of an exam: a figure, and the marks for each blank of its table that's asked.
import json { Json }
import ./blanks { Blank, Column, Measure }
import ./readiness { Readiness, is_ready }
import ./sketch { Sketch }
import ./solution { Solution }
import ./versions { Version, Versions }

pub type Marks = Int where 1 <= it <= 9

pub data Part { blank: Blank, marks: Marks }

pub type Refusal = not_ready(Readiness) | exam_is_full | no_answer | only_part

// `id` tells it from the exam's other questions, wherever it's moved. `picked` is none until a
// figure is swapped, and then has all its versions.
pub type Question {
  pub readonly id: Int,
  pub readonly sketch: Sketch,
  pub readonly asked: Map<Blank, Marks>,
  pub readonly picked: Versions? = none,
}
  claim is_ready(@sketch.solve())
  claim @asked.size >= 1 and all_have_answers(@asked, @sketch.solve())
  claim if @picked is some(kept) { kept.original() == @sketch }

pub Question is Json

fn all_have_answers(asked: Map<Blank, Marks>, solution: Solution) -> Bool {
  asked.all((blank, _) => blank.has_answer(solution))
}

pub fn starting_marks(blank: Blank) -> Marks {
  if blank.is_area() { 2 } else { 1 }
}

// It starts with the policy's column, or else the free market's, without Total.
pub fn Question.new(id: Int, sketch: Sketch) -> Question {
  claim succeeds == is_ready(sketch.solve())
  claim if succeeds {
    result.id == id and result.sketch == sketch and result.picked is none
  }

  solution = sketch.solve()
  if not is_ready(solution) { fail Refusal.not_ready(readiness.judge(solution)) }
  column: Column = if sketch.policy.kind == :free { :free } else { :policy }
  var asked = Map<Blank, Marks>()
  for measure in Measure.all {
    blank = Blank { column, measure }
    if measure != :total and blank.has_answer(solution) { asked[blank] = starting_marks(blank) }
  }

  Question { id, sketch, asked }
}

// The choices are kept if the kind of policy is the same and all still have answers.
pub fn Question.replaced(self, sketch: Sketch) -> Question {
  spec can_keep = sketch.policy.kind == @sketch.policy.kind
    and every blank, _ in @asked { blank.has_answer(sketch.solve()) }
  claim succeeds == is_ready(sketch.solve())
  claim if succeeds { result.id == @id and result.sketch == sketch }
  claim if succeeds and can_keep { identical(result.asked, @asked) }
  claim if succeeds {
    result.picked == if sketch == @sketch { @picked } else { none }
  }

  if sketch == @sketch { return self }
  fresh = Question(@id, sketch)
  is_kept = sketch.policy.kind == @sketch.policy.kind and all_have_answers(@asked, sketch.solve())
  if is_kept { Question { ..self, sketch, picked: none } } else { fresh }
}

// Adds a part, or changes its marks.
pub fn Question.asking(self, blank: Blank, marks: Marks) -> Question {
  claim succeeds == blank.has_answer(@sketch.solve())
  claim if succeeds {
    result.id == @id and result.sketch == @sketch and result.picked == @picked
  }

  if not blank.has_answer(@sketch.solve()) { fail Refusal.no_answer }
  var asked = copy @asked
  asked[blank] = marks
  Question { ..self, asked }
}

pub fn Question.without(self, blank: Blank) -> Question {
  claim fails == (@asked.size == 1 and @asked.has(blank))
  claim if succeeds {
    result.id == @id and result.sketch == @sketch and result.picked == @picked
  }

  var asked = copy @asked
  _ = asked.swap_remove(blank)
  if asked.is_empty() { fail Refusal.only_part }
  Question { ..self, asked }
}

// `found` has the results of the searches so far, for any figures.
pub fn Question.versions_in(self, found: [Versions]) -> read Versions? {
  if @picked is some(kept) { return kept }
  found.first_where(versions => versions.original() == @sketch)
}

// Returns none unless the sketch can take the place of that version.
pub fn Question.swapped(self, version: Version, sketch: Sketch, found: [Versions]) -> Question? {
  claim if result is some(after) { after.is_swap_of(self, version, sketch, found) }

  Question { ..self, picked: try (try @versions_in(found)).swapped(version, sketch) }
}

// The sketch is now that version's figure, and all else is as it was.
pub spec fn Question.is_swap_of(
  self,
  before: Question,
  version: Version,
  sketch: Sketch,
  found: [Versions],
) -> Bool {
  @id == before.id
    and @sketch == before.sketch
    and identical(@asked, before.asked)
    and @picked == before.versions_in(found)?.swapped(version, sketch)
    and @figure_of(version, found) == sketch
    and every other: Version {
      other == version or @figure_of(other, found) == before.figure_of(other, found)
    }
}

// The same parts and marks, on a version's figure. It's none if that hasn't been found.
pub fn Question.in_version(self, version: Version, found: [Versions]) -> Question? {
  claim (result is not none)
    == (version == :a or (@versions_in(found)?.sketches.size else 0) > Int(version))
  claim if result is some(set) { set.id == @id and identical(set.asked, @asked) }
  claim if result is some(set) { versions.is_version_of(set.sketch, @sketch) }
  claim if result is some(set) { set.sketch == @figure_of(version, found) }

  if version == :a { return self }
  sketch = try (try @versions_in(found)).sketches.get(Int(version))
  Question { ..self, sketch, picked: none }
}

pub spec fn Question.figure_of(self, version: Version, found: [Versions]) -> Sketch? {
  if version == :a { return @sketch }
  (try @versions_in(found)).sketches.get(Int(version))
}

// In the order that they're numbered.
pub fn Question.parts(self) -> List<Part> {
  claim result.size == @asked.size
  claim every part in result { @asked.get(part.blank) == part.marks }
  claim every i in 1..result.size { result[i - 1].blank.rank() <= result[i].blank.rank() }
  claim result.sum(part => part.marks) == @marks()

  var parts = List<Part>()
  for blank, marks in @asked { parts.push(Part { blank, marks }) }
  parts.sort_by(part => part.blank.rank())
  parts
}

pub fn Question.marks(self) -> Int { @asked.values().sum(marks => Int(marks)) }
