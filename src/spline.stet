// A smooth curve through rising points, which never goes down between them.
//
// Each piece is a cubic Bézier curve. It's worked out in whole numbers, by blending repeatedly, so
// that rounding can't make it dip or miss a point.

pub type Coordinate = Int where 0 <= it <= 1_000_000_000
pub data Point { x: Coordinate, y: Coordinate }

pub type Spline { pub readonly points: List<Point> }
  claim @points.size > 0 and rises(@points)

spec fn rises(points: [Point]) -> Bool {
  every j in 0..points.size {
    every i in 0..j { points[i].x < points[j].x and points[i].y <= points[j].y }
  }
}

pub fn Spline.new(first: Point) -> Spline {
  claim result.points == [first]

  Spline { points: [first] }
}

pub fn Spline.last(self) -> Point { @points[@points.size - 1] }

pub fn Spline.extend_to(edit self, point: Point) {
  require @last().x < point.x and @last().y <= point.y
  claim @points == old @points + [point]

  @points.push(point)
}

// The curve is level before its first point and after its last.
pub fn Spline.at(self, x: Int) -> Coordinate {
  if x < @points[0].x { return @points[0].y }
  if x >= @last().x { return @last().y }
  @piece(@piece_index(x)).at(x)
}

pub proof fn passes_through_points(spline: Spline, index: Int) {
  require 0 <= index < spline.points.size
  claim spline.at(spline.points[index].x) == spline.points[index].y
}

pub proof fn never_falls(spline: Spline, x: Int, later_x: Int) {
  require x <= later_x
  claim spline.at(x) <= spline.at(later_x)

  if spline.points[0].x <= x and later_x < spline.last().x {
    index = spline.piece_index(x)
    if index == spline.piece_index(later_x) { piece_never_falls(spline.piece(index), x, later_x) }
  }
}

fn Spline.piece_index(self, x: Int) -> Int {
  require @points[0].x <= x < @last().x
  claim 0 <= result < @points.size - 1 and @points[result].x <= x < @points[result + 1].x

  @points.partition_point(point => point.x <= x) - 1
}

// The curve from `start` to `end`, whose control points are at the heights `leaving` and
// `arriving`.
type Piece { start: Point, end: Point, leaving: Coordinate, arriving: Coordinate }
  where start.x < end.x and start.y <= leaving <= arriving <= end.y

fn Spline.piece(self, index: Int) -> Piece {
  require 0 <= index < @points.size - 1
  claim result.start == @points[index] and result.end == @points[index + 1]

  start = @points[index]
  end = @points[index + 1]
  var leaving = start.y + (end.y - start.y) / 3, arriving = end.y - (end.y - start.y) / 3
  if index > 0 {
    leaving = start.y + control_offset(@points[index - 1], start, end, end.x - start.x)
  }

  if index + 2 < @points.size {
    arriving = end.y - control_offset(start, end, @points[index + 2], end.x - start.x)
  }

  Piece { start, end, leaving, arriving }
}

// How far the curve's tangent at `here` rises in a third of `width`. The pieces on both sides share
// that tangent, so the curve has no corner. It's parallel to the line from `before` to `after`, but
// at most 1.5 times as steep as either piece, so that a piece's two control points never cross.
fn control_offset(before: Point, here: Point, after: Point, width: Coordinate) -> Int {
  require before.x < here.x < after.x, before.y <= here.y <= after.y
  claim result >= 0
  claim if width == here.x - before.x { result <= (here.y - before.y) / 2 }
  claim if width == after.x - here.x { result <= (after.y - here.y) / 2 }

  limit = min(rise_over(width, before, here), rise_over(width, here, after)) / 2
  min(rise_over(width, before, after) / 3, limit)
}

// How far the line from `start` to `end` rises in `width`.
fn rise_over(width: Coordinate, start: Point, end: Point) -> Int {
  require start.x < end.x, start.y <= end.y
  claim result >= 0
  claim if width == end.x - start.x { result == end.y - start.y }

  (end.y - start.y) * width / (end.x - start.x)
}

fn Piece.at(self, x: Int) -> Coordinate {
  require @start.x <= x <= @end.x
  claim @start.y <= result <= @end.y
  claim if x == @start.x { result == @start.y }

  share = Share { done: x - @start.x, width: @end.x - @start.x }
  share.blend(
    share.blend_three(@start.y, @leaving, @arriving),
    share.blend_three(@leaving, @arriving, @end.y),
  )
}

// The part of a piece that's behind us.
type Share { done: Coordinate, width: Coordinate } where done <= width and width > 0

fn Share.blend(self, low: Coordinate, high: Coordinate) -> Coordinate {
  require low <= high
  claim low <= result <= high
  claim if @done == 0 { result == low }

  (low * (@width - @done) + high * @done) / @width
}

fn Share.blend_three(self, low: Coordinate, middle: Coordinate, high: Coordinate) -> Coordinate {
  require low <= middle <= high
  claim @blend(low, middle) <= result <= @blend(middle, high)

  @blend(@blend(low, middle), @blend(middle, high))
}

spec fn is_further(share: Share, later: Share) -> Bool {
  share.width == later.width and share.done <= later.done
}

proof fn blend_grows(
  share: Share,
  later: Share,
  low: Coordinate,
  high: Coordinate,
  later_low: Coordinate,
  later_high: Coordinate,
) {
  require is_further(share, later)
  require low <= high, later_low <= later_high, low <= later_low, high <= later_high
  claim share.blend(low, high) <= later.blend(later_low, later_high)
}

proof fn blend_three_grows(
  share: Share,
  later: Share,
  a: Coordinate,
  b: Coordinate,
  c: Coordinate,
) {
  require is_further(share, later), a <= b <= c
  claim share.blend_three(a, b, c) <= later.blend_three(a, b, c)

  // Both inner blends grow, and so the blend between them does.
  blend_grows(share, later, a, b, a, b)  // the lower one
  blend_grows(share, later, b, c, b, c)  // the upper one
  blend_grows(
    share,
    later,
    share.blend(a, b),
    share.blend(b, c),
    later.blend(a, b),
    later.blend(b, c),
  )
}

proof fn piece_never_falls(piece: Piece, x: Int, later_x: Int) {
  require piece.start.x <= x <= later_x <= piece.end.x
  claim piece.at(x) <= piece.at(later_x)

  share = Share { done: x - piece.start.x, width: piece.end.x - piece.start.x }
  later = Share { ..share, done: later_x - piece.start.x }
  (a, b, c, d) = (piece.start.y, piece.leaving, piece.arriving, piece.end.y)

  // The same argument as above, one level up.
  blend_three_grows(share, later, a, b, c)
  blend_three_grows(share, later, b, c, d)
  blend_grows(
    share,
    later,
    share.blend_three(a, b, c),
    share.blend_three(b, c, d),
    later.blend_three(a, b, c),
    later.blend_three(b, c, d),
  )
}
