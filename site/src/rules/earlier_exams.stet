// The exams that were replaced by others, newest first.
import json { Json }
import ./exam { Exam }

const max_listed = 5

// The exams that are ahead of one in the list. They mark its place, even once some have gone.
pub type Newer = List<Exam> where it.size < max_listed

pub type EarlierExams { pub readonly exams: List<Exam> }
  claim @exams.size <= max_listed
  claim every listed in @exams { listed.questions.size > 0 }
  // allow(slow-guard): there are at most five exams.
  claim every later in 0..@exams.size {
    every earlier in 0..later { @exams[earlier] != @exams[later] }
  }

pub EarlierExams is Json

pub fn EarlierExams.new() -> EarlierExams { EarlierExams { exams: [] } }

// Returns none if the exam isn't listed.
pub fn EarlierExams.newer_than(self, exam: Exam) -> Newer? {
  claim (result is not none) == @exams.has(exam)

  at = try @exams.find(exam)
  @exams[..at]
}

// The list once `opened` has taken over from `closed`. If `newer` is given, `closed` is listed
// behind whichever of those are still there.
pub fn EarlierExams.exchanged(self, opened: Exam, closed: Exam, newer: Newer?) -> EarlierExams {
  spec is_added = newer is not none and closed != opened and closed.questions.size > 0
  claim not result.exams.has(opened)
  claim every listed in result.exams { @exams.has(listed) or (is_added and listed == closed) }
  claim if is_added { result.exams.has(closed) }
  claim if is_added and newer?.size == 0 { result.exams[0] == closed }

  // No other exam is lost, unless it's the last of five and a sixth is added.
  claim every at, listed in @exams {
    listed == opened
      or listed == closed
      or result.exams.has(listed)
      or (at == 4 and is_added and not @exams.has(opened))
  }

  others = @without(opened)
  if newer is some(ahead) and closed != opened and not closed.questions.is_empty() {
    others.without(closed).with_one_more(closed, ahead)
  } else {
    others
  }
}

fn EarlierExams.without(self, exam: Exam) -> EarlierExams {
  claim identical(result.exams, @exams.filter(it => it != exam))

  var exams = copy @exams
  exams.retain(it => it != exam)
  EarlierExams { exams }
}

fn EarlierExams.with_one_more(self, exam: Exam, newer: Newer) -> EarlierExams {
  proved require exam.questions.size > 0 and not @exams.has(exam)

  // Each of the others falls by one place at most, so it takes five more to push one out.
  claim every at, listed in @exams {
    at == 4 or identical(result.exams[at], listed) or identical(result.exams[at + 1], listed)
  }

  var exams = copy @exams
  exams.insert(min(newer.count(it => @exams.has(it)), exams.size), exam)
  exams.truncate(max_listed)
  EarlierExams { exams }
}
