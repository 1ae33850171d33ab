// An exam, as the teacher has set it.
import json { Json }
import ./question { Question, Refusal }
import ./readiness { is_ready }
import ./sketch { Sketch }
import ./versions { Version, Versions }

pub const max_questions = 10

pub type VersionCount = Int where 1 <= it <= 3

pub type Exam {
  pub readonly title: Text,
  pub readonly questions: List<Question>,
  pub readonly version_count: VersionCount,
}
  claim @questions.size <= max_questions
  // allow(slow-guard): there are at most ten questions.
  claim every later in 0..@questions.size {
    every earlier in 0..later { @questions[earlier].id != @questions[later].id }
  }

pub Exam is Json

pub fn Exam.new() -> Exam { Exam { title: "", questions: [], version_count: 1 } }

pub fn Exam.marks(self) -> Int { @questions.sum(question => question.marks()) }

pub fn Exam.versions(self) -> List<Version> { Version.all[..@version_count] }

pub fn Exam.position_of(self, id: Int) -> Size? { @questions.find_where(it => it.id == id) }

pub fn Exam.retitle(edit self, title: Str) { @title = title }

pub fn Exam.set_version_count(edit self, count: VersionCount) { @version_count = count }

// Copies a sketch as the next question.
pub fn Exam.add(edit self, sketch: Sketch) {
  spec before = old @questions
  claim succeeds == (before.size < 10 and is_ready(sketch.solve()))
  claim if fails { identical(self, old self) }
  claim if succeeds {
    @questions.size == before.size + 1
      and identical(@questions[..before.size], before[..])
      and @questions[before.size].sketch == sketch
  }

  if @questions.size >= max_questions { fail Refusal.exam_is_full }
  var id = 0
  while @questions.any(it => it.id == id) { id += 1 }
  @questions.push(Question(id, sketch))
}

// Puts a question in place of the one that has its id.
pub fn Exam.update(edit self, question: Question) {
  claim @questions.size == old @questions.size
  claim every i, before in old @questions {
    identical(@questions[i], if before.id == question.id { question } else { before })
  }

  if @position_of(question.id) is some(at) { @questions[at] = question }
}

// A press of "Try another", with the versions that its question had at the time.
pub data Press { id: Int, version: Version, versions: Versions }

// The search takes time, and the exam may have moved on.
pub fn Exam.is_waiting_for(self, press: Press, found: [Versions]) -> Bool {
  claim result
    == (Int(press.version) < @version_count and any question in @questions {
      question.id == press.id and question.versions_in(found) == press.versions
    })

  at = @position_of(press.id) else return false
  Int(press.version) < @version_count and @questions[at].versions_in(found) == press.versions
}

// Answers a press with a figure, unless it has come too late or doesn't fit.
pub fn Exam.swap(edit self, press: Press, sketch: Sketch, found: [Versions]) {
  spec is_made =
    old @is_waiting_for(press, found) and press.versions.swapped(press.version, sketch) is not none
  claim @title == old @title and @version_count == old @version_count
  claim @questions.size == old @questions.size
  claim every i, before in old @questions {
    if is_made and before.id == press.id {
      @questions[i].is_swap_of(before, press.version, sketch, found)
    } else {
      identical(@questions[i], before)
    }
  }

  if not @is_waiting_for(press, found) { return }
  at = @position_of(press.id) else return
  @questions[at] = @questions[at].swapped(press.version, sketch, found) else return
}

pub fn Exam.remove(edit self, id: Int) {
  claim identical(@questions, (old @questions).filter(it => it.id != id))

  @questions.retain(it => it.id != id)
}

// `to` is how many questions are then ahead of it.
pub fn Exam.move(edit self, id: Int, to: Size) {
  claim is_permutation(@questions, old @questions)

  from = @position_of(id) else return
  if to >= @questions.size { return }
  moved = @questions.remove(from)
  @questions.insert(to, moved)
}
