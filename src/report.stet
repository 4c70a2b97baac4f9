// Tells the parent which marks were used, and which to check against the doorframe.
import printf
import ./entries { Entry }
import ./family { Family, Reason, SetAside }
import ./growth { Child, Measurement }
import ./heights { Units }
import ./outliers { Outlier }
import ./repenciling { UsedMark }
import ./screening { Disagreement }
import ./typical

pub fn write(household: Family, units: Units, put_back: Bool = false) -> Text {
  // Every line that's set aside is in the report, and so is every outlier.
  claim every listed in household.set_aside { result.contains(notice(listed, household, units)) }
  claim every outlier in household.outliers { result.contains(warning(outlier, units)) }

  // Asking for the marks to pencil back only adds them to the end.
  claim result
    == if put_back {
      findings(household, units) + marks_to_put_back(household.children, units)
    } else {
      findings(household, units)
    }

  report = findings(household, units)
  if put_back { report + marks_to_put_back(household.children, units) } else { report }
}

fn findings(household: Family, units: Units) -> Text {
  claim every listed in household.set_aside { result.contains(notice(listed, household, units)) }
  claim every outlier in household.outliers { result.contains(warning(outlier, units)) }

  var report = overview(household)
  for listed in household.set_aside { report.add(notice(listed, household, units)) }
  if household.outliers.size > 0 { report.add("\nUsed, but far from the usual height:\n") }
  for outlier in household.outliers { report.add(warning(outlier, units)) }
  report
}

fn overview(household: Family) -> Text {
  var lines = household.children.map(child => summary(child))
  if lines.size > 0 { lines.push("") }
  lines.append(chosen_days(household.children))

  count = household.set_aside.size
  lines.push(match count {
    0 => "Nothing was set aside."
    else => "Set aside {count.with_noun("line", "lines")}, to check before you paint:"
  })

  lines.map(line => printf.replace_control_chars(line) + "\n").join("")
}

fn notice(listed: SetAside, household: Family, units: Units) -> Text {
  // It has the line's number and its reason.
  claim result.starts_with("  line {listed.entry.line}: ")
  claim result.ends_with(
    "\n    {printf.replace_control_chars(explain(listed.reason, units))}"
      + "{suggestion(listed, household, units)}\n"
  )

  words = quoted(listed.entry)
  reason = printf.replace_control_chars(explain(listed.reason, units))
  "  line {listed.entry.line}: {words}\n    {reason}{suggestion(listed, household, units)}\n"
}

fn warning(outlier: Outlier, units: Units) -> Text {
  claim result.starts_with("  line {outlier.entry.line}: ")

  "  line {outlier.entry.line}: {quoted(outlier.entry)}\n"
    + "    the usual is {heights.show(outlier.usual, units)} at that age: "
    + "check this, and the birth date on line {outlier.birth_line}\n"
}

fn quoted(entry: Entry) -> Text { printf.replace_control_chars(without_tabs(entry.text)) }

fn without_tabs(text: Str) -> Text { text.replace("\t", "  ") }

fn summary(child: Child) -> Text {
  first = day_of(child, child.marks[0])
  last = day_of(child, child.last_mark())
  period = if child.marks.size == 1 { "on {first}" } else { "from {first} to {last}" }
  "{child.name}: used {child.marks.size.with_noun("mark", "marks")}, {period}"
}

// A loose mark's day is only our choice, so it mustn't look like one that the parent wrote.
fn day_of(child: Child, mark: Measurement) -> Text {
  "{if mark.loose is none { "" } else { "about " }}{child.date_at(mark.age)}"
}

// The lines about the loose marks that are used, if there are any.
fn chosen_days(children: [Child]) -> List<Text> {
  choices = children.flat_map(child => child.marks.filter_map(mark => {
    words = without_tabs((try mark.loose).words)
    (mark.line, "  line {mark.line}: {words}, taken as {child.date_at(mark.age)}")
  }))

  if choices.is_empty() { return [] }
  heading = "Chose a day for {choices.size.with_noun("mark", "marks")}:"
  [heading] + choices.sorted_by(choice => choice.0).map(choice => choice.1) + [""]
}

fn explain(reason: Reason, units: Units) -> Text {
  claim not result.is_empty()

  match reason {
    :unreadable(flaw) => flaw.message
    :no_birth_date =>
      "this name has no birth date: check it, or add a line like `Ann, 2015-06-01, born`"
    :two_birth_dates => "this name has more than one birth date"
    :no_usable_marks => "this name has no marks that can be used"
    :before_birth(born) => "dated before their birth on {born}"
    :in_the_future => "dated in the future"
    :too_old => "dated more than a lifetime after their birth"
    :impossible_height(age) => {
      usual = heights.show(typical.height(age), units)
      "too far from the usual {usual} at that age: check the units and the year"
    }
    :disagrees(found) => explain_disagreement(found, units)
    :repeats(line) => "repeats line {line}"
    :no_day_fits => "no day in that period fits the other marks"
  }
}

fn explain_disagreement(found: Disagreement, units: Units) -> Text {
  other = "line {found.kept.line}"
  height = heights.show(found.kept.height, units)

  // A count of days would pass off the day that we chose as the parent's.
  if found.kept.loose is some(loose) {
    return "doesn't fit {other}, which says {height} for {without_tabs(loose.words)}"
  }

  days = found.mark.age - found.kept.age
  gap = "{days.abs().with_noun("day", "days")} {if days > 0 { "earlier" } else { "later" }}"
  match found.conflict {
    :same_day => "{other} says {height} on the same day"
    :shrinks => "they'd have shrunk, as {other} says {height} {gap}"
    :too_fast => "too much growth, as {other} says {height} {gap}"
    :too_slow => "too little growth, as {other} says {height} {gap}"
  }
}

// Only a height between two accepted marks is offered as a correction, and only for an exact date.
fn suggestion(listed: SetAside, household: Family, units: Units) -> Text {
  if listed.reason is :repeats(_) | :disagrees(Disagreement { conflict: :same_day, .. }) {
    return ""
  }

  :mark(mark) = listed.entry.content else return ""
  if mark.date is :loose(_, _) { return "" }
  child = family.find_child(household.children, mark.name) else return ""
  :measured(height) = child.stature_at(mark.date.period(child.born).first) else return ""
  " (the other marks suggest {heights.show(height, units)})"
}

fn marks_to_put_back(children: [Child], units: Units) -> Text {
  if children.is_empty() { return "" }
  lines = repenciling.from_the_floor_up(children).map(used => line_to_copy(used, units))
  "\nTo pencil back, from the floor up:\n{lines.join("")}"
}

fn line_to_copy(used: UsedMark, units: Units) -> Text {
  name = printf.replace_control_chars(used.child.name)
  "  {heights.show(used.mark.height, units)}: {name}, {day_of(used.child, used.mark)}\n"
}
