// What --explain does once an audit has found a checkpoint that disagrees.
import io
import logging
import ./audit { Outcome }
import ./checkpoints { Roots }
import ./findings { Finding }
import ./forms { lines_of }
import ./shares { Workers }
import ./suspects
import ./truth

// Explains the checkpoint that disagrees. The verdict has been reached from a log that hadn't
// changed since `at_start`, so a change or a read that fails now costs only the findings.
pub fn explain(
  log: io.File,
  at_start: io.Stat,
  roots: Roots,
  outcome: Outcome,
  workers: Workers,
) -> List<Finding> {
  // If the verdict is right, any findings are those of its checkpoint, and are true.
  spec depth = workers.trailing_zeros()
  claim every file: List<u8> {
    if not result.is_empty()
        and io.holds(log.name, file)
        and truth.is_right(outcome.agreed, outcome.verdict, lines_of(file), roots, depth) {
      outcome.verdict is :disagrees(found)
        and truth.are_findings_for(result, found, roots.checkpoints, outcome.agreed, lines_of(file))
    }
  }

  // There are only none if a read fails, or the log is seen to have changed.
  claim not result.is_empty()
    or io.Reader.fill failed _
    or io.File.stat failed _
    or (any suspects.read failed error { error.reason is :changed })
    or (any io.File.stat returned now { now != at_start })

  :disagrees(disagreement) = outcome.verdict else panic("only a disagreement is explained")
  checkpoint = roots.checkpoints[outcome.agreed]
  prove every file: List<u8> {
    if truth.is_right(outcome.agreed, outcome.verdict, lines_of(file), roots, depth) {
      suspects.are_apart(truth.false_roots(disagreement, checkpoint))
    }
  } by {
    suspects.evidence_is_apart(outcome.agreed, disagreement, lines_of(file), roots, depth)
  }

  old_entries = outcome.entries_covered(roots)
  var found = List<Finding>(), failure: io.Error? = none
  {
    found = findings.find(suspects.read(log, checkpoint, disagreement), old_entries, workers)
  } catch e {
    failure = e
  }

  // A change comes first, since it may be why the read failed.
  {
    if log.stat() != at_start { failure = log.error(:changed) }
  } catch e {
    failure = failure else e
  }

  error = failure else return found
  logging.error("checkpoint can't be explained", [("reason", "{error}")])
  []
}
