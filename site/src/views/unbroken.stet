import ../report/runs

// Some text, with each of its sums of money kept on one line.
pub view Unbroken(text: Str) {
  for i, run in runs.split(text) key i {
    if run.is_sum { <span class="sum">{run.text}</span> } else { {run.text} }
  }
}
