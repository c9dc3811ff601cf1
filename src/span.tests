fn small_spans() -> List<Span> {
  var spans = List<Span>()
  for most in 0..5 {
    for fewest in 0..=most { spans.push(Span { fewest, most }) }
  }

  spans
}

fn Span.numbers(self) -> List<Int> { List.filled_by(@most + 1, n => Int(n))[@fewest..].list() }

test "the shares are just the numbers that the others can make up to one that's wanted" {
  for own in small_spans() {
    for others in small_spans() {
      expect own.plus(others).without(own) == others
      for wanted in small_spans() {
        useful = own.numbers().filter(share => others.numbers().any(n => wanted.has(share + n)))
        if not useful.is_empty() { expect own.shares_of(wanted, others).numbers() == useful }
      }
    }
  }
}
