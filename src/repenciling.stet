// Puts the marks that are used in the order for penciling them back, up a tape measure.
import ./growth { Child, Measurement }

pub data UsedMark { child: read Child, mark: Measurement }

pub fn from_the_floor_up(children: [Child]) -> List<UsedMark> {
  var marks = List<UsedMark>()
  for child in children {
    for mark in child.marks { marks.push(UsedMark { child, mark }) }
  }

  marks.sorted_by(used => (used.mark.height, used.mark.line))
}
