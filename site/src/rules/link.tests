import ./samples { AnySketch, textbook }
import ./sketch { Wording }

test "a link brings back the same sketch" (generated: AnySketch, wording: Wording) {
  original = generated.sketch().with_wording(wording)
  expect read(write(original)) == original
}

test "a link that was edited to break a rule is refused" {
  (good, bad) = each(
    (`"amount":600`, `"amount":2001`),
    (`"row":3}`, `"row":14}`),
    (`"row":18}`, `"row":21}`),
    (`"side":"supply"`, `"side":"demand"`),
  )

  text = json.encode(textbook(:tax, 600))
  expect text.contains(good)
  expect read("sketch={codec.base64_url(text.replace(good, bad))}") is none
}
