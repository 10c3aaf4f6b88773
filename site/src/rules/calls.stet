// What calling a swan does to the line.
import ./swan { Swan }

// Whether `after` is `before` with the called swan at the front, and the others in their order. If
// nobody in the line was called, it's unchanged.
pub spec fn is_answered(called: Swan?, before: [Swan], after: [Swan]) -> Bool {
  if called is some(swan) and before.find(swan) is some(at) {
    after == [swan] + before[..at] + before[at + 1..]
  } else {
    after == before
  }
}

pub fn answer(called: Swan?, edit line: List<Swan>) {
  claim is_answered(called, old line, line)

  // No swan is lost or doubled.
  claim is_permutation(line, old line)

  if called is some(swan) and line.find(swan) is some(at) { line.insert(0, line.remove(at)) }
}
