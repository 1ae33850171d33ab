import ./tidy

test "every example is ready for an exam, and only the cap on bread is slack" {
  for example in all() {
    expect tidy.is_tidy(example.solve())
    expect tidy.is_interesting(example.solve()) == (example != bread())
  }
}
