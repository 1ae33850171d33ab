// Reads a saved file back, for the tests that check what's in it.

// A section is one sheet of a handout, or one question of one version of an exam.
pub data Document { head: Text, sections: List<Text> }

pub fn read_document(html: Str) -> Document {
  pieces = html.split_text("<section>").list().map(it => "{it}")
  Document { head: pieces[0], sections: pieces[1..] }
}

pub fn question_and_key(html: Str) -> (Text, Text) {
  [question, key] = read_document(html).sections else panic("a handout has two sheets")
  (question, key)
}

pub fn all_between(html: Str, start: Str, end: Str) -> List<Text> {
  html.split_text(start).list()[1..].map(it => "{it.cut_text(end).0}")
}
