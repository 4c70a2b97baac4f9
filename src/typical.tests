expect height(0) == 495_000 and height(years(10)) == 1_382_000 and height(years(90)) == 1_700_000

test "progress is made every day" {
  for age in 0..years(25) { expect progress(age) < progress(age + 1) }
}

test "whole months undoes months" {
  count = each(1..=100)
  expect whole_months(months(count)) == count and whole_months(months(count) - 1) == count - 1
}

// (months, boys, girls): median heights in millimeters, after the WHO's growth standards. They were
// written down from memory, and some are at ages that the chart doesn't list.
const medians: List<(Int, Int, Int)> = [
  (0, 499, 491),
  (1, 547, 537),
  (2, 584, 571),
  (3, 614, 598),
  (4, 639, 621),
  (5, 659, 640),
  (6, 676, 657),
  (7, 692, 673),
  (8, 706, 687),
  (9, 720, 701),
  (10, 733, 715),
  (11, 745, 728),
  (12, 757, 740),
  (15, 791, 775),
  (18, 823, 807),
  (21, 851, 837),
  (24, 878, 864),
  (36, 961, 951),
  (48, 1033, 1027),
  (60, 1100, 1094),
  (72, 1160, 1151),
  (84, 1217, 1208),
  (96, 1273, 1266),
  (108, 1326, 1325),
  (120, 1378, 1386),
  (132, 1431, 1450),
  (144, 1491, 1512),
  (156, 1560, 1564),
  (168, 1632, 1598),
  (180, 1690, 1617),
  (192, 1729, 1625),
  (204, 1752, 1629),
  (216, 1761, 1631),
  (228, 1765, 1632),
]

fn height_at_month(month: Int) -> Int { height(month * 36_525 / 1_200) }

test "a typical child is within 5 mm of halfway between the medians for boys and girls" {
  for (month, boys, girls) in medians {
    halfway = (boys + girls) * 500
    expect (month, (height_at_month(month) - halfway).abs() <= 5_000) == (month, true)
  }
}

test "growth slows until 10, has one spurt, and slows again from 12 until it ends at 20" {
  // In micrometers a month, from each row of the chart to the next.
  speeds = List.filled_by(chart.size - 1, at => {
    (chart[at + 1].1 - chart[at].1) * 1_000 / (chart[at + 1].0 - chart[at].0)
  })

  for at in 1..speeds.size {
    month = chart[at].0
    is_spurt = 10 * 12 <= month < 12 * 12
    expect (month, speeds[at] > speeds[at - 1]) == (month, is_spurt)
  }

  expect height_at_month(20 * 12 - 1) < height_at_month(20 * 12)
  expect height_at_month(20 * 12) == height_at_month(125 * 12)
}
