// Finds the marks that are used, but are far enough from a typical height to be worth checking.
import ./entries { Entry }
import ./growth { Child, Measurement }
import ./heights { Height }
import ./typical

pub data Outlier { entry: Entry, comparison: Comparison }

// What to check a mark against. The slip may be in the birth date, so it has the `born` line too.
pub data Comparison { usual: Height, birth_line: Int }

// They're in the order of the list.
pub fn find(list: [Entry], children: [Child]) -> List<Outlier> {
  claim are_just_the_far_marks(result, list, children)

  var by_line = Map<Int, Comparison>()
  for done, child in children {
    invariant every line: Int { by_line.has(line) == uses_far_mark(children[..done], line) }

    for at, mark in child.marks {
      invariant every line: Int {
        by_line.has(line)
          == (uses_far_mark(children[..done], line) or has_far_mark(child.marks[..at], line))
      }

      usual = typical.height(mark.age)
      if not (80 * usual <= 100 * mark.height <= 120 * usual) {
        by_line[mark.line] = Comparison { usual, birth_line: child.birth_line }
      }
    }
  }

  list.filter_map(entry => Outlier { entry, comparison: try by_line.get(entry.line) })
}

pub spec fn are_just_the_far_marks(found: [Outlier], list: [Entry], children: [Child]) -> Bool {
  opaque

  (every outlier in found {
    list.has(outlier.entry) and uses_far_mark(children, outlier.entry.line)
  })
    and every entry in list {
      if uses_far_mark(children, entry.line) {
        any outlier in found { outlier.entry == entry }
      }
    }
}

spec fn uses_far_mark(children: [Child], line: Int) -> Bool {
  any child in children { has_far_mark(child.marks, line) }
}

spec fn has_far_mark(marks: [Measurement], line: Int) -> Bool {
  any mark in marks { mark.line == line and is_far(mark) }
}

// It's more than a fifth away from the typical height on its day.
spec fn is_far(mark: Measurement) -> Bool {
  5 * (mark.height - typical.height(mark.age)).abs() > typical.height(mark.age)
}
