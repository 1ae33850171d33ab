// The exams that were replaced by others, newest first.
import json { Json }
import ./exam { Exam }

const max_listed = 5

// Where an exam is in the list, or is to go. The exams that it's behind mark its place, even once
// some of them have gone.
pub type Place = unlisted | first | behind(NewerExams)
pub type NewerExams = List<Exam> where 0 < it.size < max_listed

pub type EarlierExams { pub readonly exams: List<Exam> }
  claim @exams.size <= max_listed
  claim every listed in @exams { listed.questions.size > 0 }
  // allow(slow-guard): there are at most five exams.
  claim every later in 0..@exams.size {
    every earlier in 0..later { @exams[earlier] != @exams[later] }
  }

pub EarlierExams is Json

pub fn EarlierExams.new() -> EarlierExams { EarlierExams { exams: [] } }

pub fn EarlierExams.place_of(self, exam: Exam) -> Place {
  claim (result != :unlisted) == @exams.has(exam)

  at = @exams.find(exam) else return :unlisted
  if at == 0 { :first } else { :behind(@exams[..at]) }
}

// The list once `opened` has taken over from `closed`, which goes to `place`.
pub fn EarlierExams.exchanged(self, opened: Exam, closed: Exam, place: Place) -> EarlierExams {
  spec is_added = place != :unlisted and closed != opened and closed.questions.size > 0
  claim not result.exams.has(opened)
  claim every listed in result.exams { @exams.has(listed) or (is_added and listed == closed) }
  claim if is_added { result.exams.has(closed) }
  claim if is_added and place == :first { result.exams[0] == closed }

  // No other exam is lost, unless it's the last of five and a sixth is added.
  claim every at, listed in @exams {
    listed == opened
      or listed == closed
      or result.exams.has(listed)
      or (at == 4 and is_added and not @exams.has(opened))
  }

  others = @without(opened)
  if place != :unlisted and closed != opened and not closed.questions.is_empty() {
    others.without(closed).with_one_more(closed, place)
  } else {
    others
  }
}

fn EarlierExams.without(self, exam: Exam) -> EarlierExams {
  claim identical(result.exams, @exams.filter(it => it != exam))

  var exams = copy @exams
  exams.retain(it => it != exam)
  EarlierExams { exams }
}

fn EarlierExams.with_one_more(self, exam: Exam, place: Place) -> EarlierExams {
  proved require exam.questions.size > 0 and not @exams.has(exam)

  // Each of the others falls by one place at most, so it takes five more to push one out.
  claim every at, listed in @exams {
    at == 4 or identical(result.exams[at], listed) or identical(result.exams[at + 1], listed)
  }

  newer_count = if place is :behind(newer) { newer.count(it => @exams.has(it)) } else { 0 }
  var exams = copy @exams
  exams.insert(min(newer_count, exams.size), exam)
  exams.truncate(max_listed)
  EarlierExams { exams }
}
