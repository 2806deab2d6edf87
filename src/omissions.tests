import ./model { Entry }
import ./operator { mutation_of }

test "each root is that of a rebuild without those entries" (
  earlier: List<Entry>,
  span: List<Entry>,
  later: List<Entry>,
) {
  log = earlier + span + later
  mutations = log.map(entry => mutation_of(entry))
  var borrowed = List<read Mutation>()
  for mutation in mutations { borrowed.push(mutation) }

  (start, end) = (earlier.size, earlier.size + span.size)
  var progress = ExplainProgress.start(:searching, 0, log.size)
  expect of(borrowed, start, end, edit progress) == Omissions {
    whole: model.root(log),
    without: List.filled_by(span.size, at => model.root(log[..start + at] + log[start + at + 1..])),
    before: List.filled_by(span.size + 1, at => model.root(log[..start + at])),
  }
}
