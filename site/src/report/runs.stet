// A browser may end a line inside a sum of money, after its sign or its fraction's slash. Such sums
// are marked up, since a joining character would be copied into a spreadsheet along with them.
import ../rules/money { Currency }

pub data Run { text: Text, is_sum: Bool = false }

// Cuts a text into the sums that could break, and what's between them.
pub fn split(text: Str) -> List<Run> {
  var runs = List<Run>(), plain = ""
  for i, word in text.split(' ').list() {
    if i > 0 { plain.add(" ") }
    if could_break(word) {
      runs.push(Run { text: replace(edit plain, "") })
      runs.push(Run { text: word, is_sum: true })
    } else {
      plain.add(word)
    }
  }

  runs + [Run { text: plain }]
}

fn could_break(word: Str) -> Bool {
  Currency.all.any(currency => word.contains(currency.symbol))
    and ["/", "−", "+"].any(mark => word.contains(mark))
}

test "the runs make up the whole text" (before: Text, after: Text) {
  text = "{before} −$1 $0.33¹/₃{after}"
  expect split(text).map(run => run.text).join("") == text
}
