// One version of a whole exam. Its key is written from the same value, so the two can't disagree.
import ./exam { Exam }
import ./question { Question }
import ./versions { Version, Versions, defeat_copying, is_version_of }

pub data Paper { title: Text, version: Version, questions: List<Question> }

pub fn Paper.marks(self) -> Int { @questions.sum(question => question.marks()) }

// One for each version. It's none if there are no questions, or too few versions of any.
pub fn papers(exam: Exam, found: [Versions]) -> List<Paper>? {
  spec questions = exam.questions
  claim (result is not none)
    == (questions.size > 0 and every question in questions {
      exam.version_count == 1
        or (question.versions_in(found)?.sketches.size else 0) >= exam.version_count
    })

  // Every paper has the exam's questions, in its order and for its marks, and A's are as drawn.
  claim if result is some(all) {
    all.size == exam.version_count and every at, paper in all {
      Int(paper.version) == at
        and paper.marks() == exam.marks()
        and paper.questions.size == questions.size
        and every i, question in paper.questions {
          identical(question.asked, questions[i].asked)
            and is_version_of(question.sketch, questions[i].sketch)
            and (at > 0 or question.sketch == questions[i].sketch)
        }
    }
  }

  claim if result is some(all) {
    every later in 0..all.size {
      every earlier in 0..later {
        every i in 0..questions.size {
          defeat_copying(all[earlier].questions[i].sketch, all[later].questions[i].sketch)
        }
      }
    }
  }

  if exam.questions.is_empty() { return none }
  var made = List<Paper>()
  for done, version in exam.versions() {
    invariant made.size == done and every at, paper in made {
      Int(paper.version) == at and every i, question in paper.questions {
        question.sketch == questions[i].figure_of(paper.version, found)
      }
    }

    made.push(try paper_for(version, exam, found))
  }

  made
}

fn paper_for(version: Version, exam: Exam, found: [Versions]) -> Paper? {
  claim (result is not none)
    == every question in exam.questions { question.figure_of(version, found) is not none }

  claim if result is some(paper) {
    paper.version == version
      and paper.marks() == exam.marks()
      and paper.questions.size == exam.questions.size
      and every i, question in paper.questions {
        identical(question.asked, exam.questions[i].asked)
          and is_version_of(question.sketch, exam.questions[i].sketch)
          and question.sketch == exam.questions[i].figure_of(version, found)
      }
  }

  var questions = List<Question>()
  for question in exam.questions { questions.push(try question.in_version(version, found)) }
  Paper { title: exam.title, version, questions }
}
