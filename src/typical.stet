// How a typical child grows. It shapes each curve between marks, supplies the guesses, and says
// which marks are hard to believe.
import ./heights { Height, millimeter }
import ./spline { Point, Spline }

// In days. Any two dates are less than this far apart.
pub type Age = Int where 0 <= it <= 4_000_000

// The age in days at that many years.
pub fn years(count: Int) -> Int { months(count * 12) }

fn months(count: Int) -> Int { count * 1461 / 48 }

pub fn whole_months(days: Int) -> Int { (days * 48 + 47) / 1461 }

pub const grown_up = years(20)

// (months, millimeters), roughly halfway between the medians for girls and boys.
const chart: List<(Int, Int)> = [
  (0, 495),
  (1, 542),
  (2, 577),
  (3, 606),
  (6, 667),
  (9, 711),
  (12, 749),
  (18, 815),
  (24, 868),
  (36, 953),
  (48, 1025),
  (60, 1092),
  (72, 1154),
  (84, 1213),
  (96, 1270),
  (108, 1326),
  (120, 1382),
  (132, 1440),
  (144, 1502),
  (156, 1562),
  (168, 1615),
  (180, 1653),
  (192, 1677),
  (204, 1690),
  (216, 1696),
  (240, 1700),
]

// The ages that the chart lists, from birth until growth ends.
pub const milestones: List<Age> = chart.map(row => months(row.0))

const curve = chart_curve()

fn chart_curve() -> Spline {
  points = chart.map(row => Point { x: months(row.0), y: row.1 * millimeter })
  var joined = Spline.new(points[0])
  for point in points[1..] { joined.extend_to(point) }
  joined
}

pub fn height(age: Age) -> Height { curve.at(age) }

// A clock that runs as fast as a typical child grows. A curve that's plotted against it follows the
// usual shape of childhood across a long gap between marks. Adding the age keeps it running for
// adults, so that no two days have the same reading.
pub fn progress(age: Age) -> Int { height(age) * 100 + age }

pub proof fn progress_never_falls(age: Age, later: Age) {
  require age <= later
  claim progress(age) <= progress(later)

  spline.never_falls(curve, age, later)
}
