import ../rules/samples { AnySketch }
import ../rules/sketch { Wording }
import ../rules/money

test "a handout has no sum that could break at its sign or its fraction" (
  generated: AnySketch,
  currency: money.Currency,
) {
  solution = generated.sketch().with_wording(Wording { currency }).solve()
  html = document(solution, :color).text()
  for is_question in [true, false] {
    written = sheet(solution, Look { is_question }).text()
    after_figure = written.cut_text("</svg>").1 else panic("a sheet has a figure")
    for piece in after_figure.split('<') {
      (tag, some(text)) = piece.cut('>') else continue
      can_break = text.contains("/")
        or text.contains("−{currency.symbol}")
        or text.contains("+{currency.symbol}")
      expect can_break == (tag == `span class="sum"`)
      expect not can_break or html.contains(`.sum { white-space: nowrap }`)
    }
  }
}
