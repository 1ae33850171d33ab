import ./blanks { Blank }
import ./question { Marks }
import ./samples { exam_of, example, textbook, three_questions, try_another, versions_found }
import ./versions
import ./sketch

test "a link brings back the same exam" (title: Text, count: exam.VersionCount, marks: Marks) {
  var original = three_questions()
  original.retitle(title)
  original.set_version_count(count)
  original.update(original.questions[1].asking(Blank { column: :change, measure: :total }, marks))
  original.move(original.questions[2].id, 0)
  expect read(write(original)) == original
}

test "a link that's cut short, or has one wrong letter, is refused" (place: u16) {
  whole = write(three_questions())
  at = place % whole.size
  other = if whole[at] == 'A' { "B" } else { "A" }
  expect read(whole[..at]) is none and read("{whole[..at]}{other}{whole[at + 1..]}") is none
}

fn link_to(text: Str) -> Text { sealed(codec.base64_url(text)) }

const last_part = `{"column":"policy","measure":"lost"},2]`

test "a link that was edited to break a rule is refused" {
  (good, bad) = each(
    (`"version_count":1`, `"version_count":0`),
    (`"version_count":1`, `"version_count":4`),
    (`"amount":600`, `"amount":500`),
    (`"row":15}`, `"row":20}`),
    (`"id":1`, `"id":0`),
    (last_part, `{"column":"policy","measure":"lost"},0]`),
    (last_part, `{"column":"policy","measure":"lost"},10]`),
    (last_part, `{"column":"policy","measure":"lost"},1.5]`),
    (last_part, `{"column":"policy","measure":"buyers"},2]`),
    (last_part, `{"column":"free","measure":"excess"},2]`),
    (last_part, `{"column":"change","measure":"buyers_pay"},2]`),
    (`"asked":[`, `"asked":[],"unknown":[`),
  )

  text = json.encode(exam_of([example("coffee"), textbook(:ceiling, 200)]))
  expect text.contains(good) and read(link_to(text)) is not none
  expect read(link_to(text.replace(good, bad))) is none
}

test "a link can have ten questions, and no more" {
  count = each(10, 11)
  questions = List.filled_by(count, id => question.Question(id, example("coffee")) catch _ {
    panic("it's ready")
  })

  text = json.fill(`{"title":"","version_count":1,"questions":?}`, questions)
  expect (read(link_to(text)) is none) == (count == 11)
}

test "an exam that was saved before figures could be swapped is read, and written the same" {
  saved = `{"title":"","questions":[{"id":0,"sketch":{"demand":{"side":"demand","corners":[`
    + `{"column":0,"row":20},{"column":20,"row":0}]},"supply":{"side":"supply","corners":[`
    + `{"column":0,"row":4},{"column":16,"row":20}]},`
    + `"axes":{"quantity":"to_200","price":"to_2000"},`
    + `"policy":{"kind":"ceiling","amount":80000,"is_auctioned":false},`
    + `"wording":{"title":"Rent control","price_axis":"Monthly rent",`
    + `"quantity_axis":"Apartments","currency":"dollar"}},`
    + `"asked":[[{"column":"policy","measure":"lost"},2]]}],"version_count":3}`
  opened = read(link_to(saved)) else panic("it keeps the rules")
  expect opened.questions[0].sketch == example("Rent") and json.encode(opened) == saved
}

fn with_swaps() -> Exam {
  var built = three_questions()
  built.set_version_count(3)
  found = versions_found(built)
  for version in [versions.Version.c, :b, :c] { try_another(edit built, 1, version, found) }
  built
}

test "a link brings back the figures that were picked, and those that were passed over" {
  expect with_swaps().questions[1].picked?.passed_over.size == 3
  expect read(write(with_swaps())) == with_swaps()
}

test "a link is refused if its picked figures aren't versions of their question" {
  picked = with_swaps().questions[1].picked else panic("it has had swaps")
  [a, b, c] = picked.sketches else panic("it has three")
  bad: List<sketch.Sketch> = each(
    [],
    [a, b, b],
    [a, b, a],
    [a, b, c, c],
    [b, a, c],
    [a, b, c.with_amount(c.policy.amount + 1)],
    [a, b, c.with_wording(sketch.Wording {})],
    [a.with_amount(1)],
  )

  (text, good) = (json.encode(with_swaps()), json.encode([a, b, c]))
  expect text.contains(good) and read(link_to(text.replace(good, json.encode(bad)))) is none
}
