// Puts the marks that are used in the order for penciling them back, up a tape measure.
import time
import ./entries { Entry }
import ./family
import ./growth { Child, Measurement }

pub data UsedMark { child: read Child, mark: Measurement }

pub fn from_the_floor_up(children: [Child]) -> List<UsedMark> {
  // They're just the children's marks, each with its own child.
  claim every used in result { is_among(used, children) }
  claim every child in children {
    every mark in child.marks {
      any used in result { used.mark == mark }
    }
  }

  claim if family.uses_no_line_twice(children) { has_no_line_twice(result) }

  // The lowest is first, and equal heights are in the order of the list.
  claim every at in 1..result.size {
    result[at - 1].mark.height < result[at].mark.height
      or (result[at - 1].mark.height == result[at].mark.height
        and result[at - 1].mark.line <= result[at].mark.line)
  }

  var marks = List<UsedMark>()
  for done, child in children {
    invariant every used in marks {
      any at in 0..done { children[at].marks.has(used.mark) }
    }

    invariant if family.uses_no_line_twice(children) { has_no_line_twice(marks) }

    for mark in child.marks { marks.push(UsedMark { child, mark }) }
  }

  marks.sorted_by(used => (used.mark.height, used.mark.line))
}

spec fn is_among(used: UsedMark, children: [Child]) -> Bool {
  used.child.marks.has(used.mark) and any child in children { identical(child, used.child) }
}

spec fn has_no_line_twice(marks: [UsedMark]) -> Bool {
  every j in 0..marks.size {
    every i in 0..j { marks[i].mark.line != marks[j].mark.line }
  }
}

// Each mark in the parent's list is penciled back once, at its own height, unless it's set aside.
// No other line is.
pub proof fn matches_the_list(list: [Entry], today: time.Date) {
  require family.is_in_line_order(list)  // As `entries.parse` claims.
  claim if family.review(list, today) returns household {
    if from_the_floor_up(household.children) returns marks {
      has_no_line_twice(marks)
        and (every used in marks {
          any entry in list { family.has_line_and_height(entry, used.mark) }
        })
        and every entry in list {
          is_set_aside = household.set_aside.any(listed => listed.entry == entry)
          marks.any(used => used.mark.line == entry.line)
            == (entry.content is :mark(_) and not is_set_aside)
        }
    }
  }
}
