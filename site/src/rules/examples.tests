import ./amounts
import ./readiness

test "every example is ready for an exam, and only the cap on bread is slack" {
  for example in all() {
    expect readiness.is_ready(example.solve())
    expect amounts.is_interesting(example.solve()) == (example != bread())
  }
}
