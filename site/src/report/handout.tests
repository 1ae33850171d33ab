import crc
import ../rules/examples
import ../rules/policy { Kind }
import ../rules/samples { AnySketch }
import ../rules/sketch { Wording }
import ../rules/money
import ./html_reader { all_between, question_and_key, read_document }

test "a handout has no sum that could break at its sign or its fraction" (
  generated: AnySketch,
  currency: money.Currency,
) {
  solution = generated.sketch().with_wording(Wording { currency }).solve()
  html = document(solution, :color).text()
  for is_question in [true, false] {
    written = sheet(solution, Look { is_question }).text()
    after_figure = written.cut_text("</svg>").1 else panic("a sheet has a figure")
    for piece in after_figure.split('<') {
      (tag, some(text)) = piece.cut('>') else continue
      can_break = text.contains("/")
        or text.contains("−{currency.symbol}")
        or text.contains("+{currency.symbol}")
      expect can_break == (tag == `span class="sum"`)
      expect not can_break or html.contains(`.sum { white-space: nowrap }`)
    }
  }
}

test "a key always says that a limit doesn't bind, and its question never does" (
  generated: AnySketch,
) {
  kind = each(Kind.ceiling, Kind.floor, Kind.quota)
  solution = AnySketch { ..generated, kind }.sketch().solve()
  html = document(solution, :color).text()
  (question, key) = question_and_key(html)
  for part in ["svg", "thead", "p>"] {
    expect all_between(key, "<{part}", "</{part}")[0].contains("not binding")
      == (solution.outcome == solution.free)
  }

  expect not read_document(html).head.contains("binding")
  expect not question.lower_ascii().contains("binding")
  expect question.contains(`stroke="#5b34b8" stroke-width="2.5" stroke-dasharray="none"`)
  expect question.contains(`fill="#5b34b8"`) and question.contains("value them most")
  expect question.contains("licenses") == (kind == :quota)
}

// Change this number only if the file is meant to change.
test "the examples give the same handouts from one release to the next" {
  files = examples.all().map(it => "{document(it.solve(), :color).text()}")
  expect crc.crc32(0, files.join("")) == 113_358_481
}
