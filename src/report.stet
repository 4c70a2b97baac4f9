// Tells the parent which marks were used, and which to check against the doorframe.
import ./entries { Entry }
import ./family { Family, Reason, SetAside }
import ./growth { Child, Measurement }
import ./heights { Units }
import ./outliers { Comparison, Outlier }
import ./printout { Item, with_section }
import ./repenciling { UsedMark }
import ./screening { Disagreement }
import ./typical

pub fn write(household: Family, units: Units, put_back: Bool = false) -> Text {
  // Every line that's set aside is in the report, and so is every outlier.
  claim every listed in household.set_aside {
    result.contains(set_aside_item(listed, household, units).printed())
  }

  claim every outlier in household.outliers {
    result.contains(outlier_item(outlier, units).printed())
  }

  // Asking for the marks to pencil back only adds them to the end.
  claim result.starts_with(standard_report(household, units))
  claim result
    == if put_back {
      with_put_back(standard_report(household, units), household.children, units)
    } else {
      standard_report(household, units)
    }

  report = standard_report(household, units)
  if put_back { with_put_back(report, household.children, units) } else { report }
}

// The sections that don't have to be asked for.
fn standard_report(household: Family, units: Units) -> Text {
  claim every listed in household.set_aside {
    result.contains(set_aside_item(listed, household, units).printed())
  }

  claim every outlier in household.outliers {
    result.contains(outlier_item(outlier, units).printed())
  }

  var report = with_summary("", household.children)
  report = with_chosen_days(report, household.children)
  report = with_set_aside(report, household, units)
  with_outliers(report, household.outliers, units)
}

fn with_summary(take report: Text, children: [Child]) -> Text {
  with_section(report, none, children, child => summary_item(child))
}

fn summary_item(child: Child) -> Item {
  first = day_of(child, child.marks[0])
  last = day_of(child, child.last_mark())
  period = if child.marks.size == 1 { "on {first}" } else { "from {first} to {last}" }
  :plain("{child.name}: used {child.marks.size.with_noun("mark", "marks")}, {period}")
}

// The loose marks that are used, in the order of the list.
fn with_chosen_days(take report: Text, children: [Child]) -> Text {
  var choices = children.flat_map(child => child.marks.filter_map(mark => {
    words = without_tabs((try mark.loose).words)
    (mark.line, "{words}, taken as {child.date_at(mark.age)}")
  }))

  choices.sort_by(((line, _)) => line)
  heading = "Chose a day for {choices.size.with_noun("mark", "marks")}:"
  with_section(report, heading, choices, ((line, words)) => :cited(line, words))
}

fn with_set_aside(take report: Text, household: Family, units: Units) -> Text {
  count = household.set_aside.size
  if count == 0 {
    return with_section(report, none, ["Nothing was set aside."], words => :plain(words))
  }

  heading = "Set aside {count.with_noun("line", "lines")}, to check before you paint:"
  with_section(
    report,
    heading,
    household.set_aside,
    listed => set_aside_item(listed, household, units),
  )
}

fn set_aside_item(listed: SetAside, household: Family, units: Units) -> Item {
  // It has the line's number and its reason.
  claim result is :doubt(line, _, remark)
    and line == listed.entry.line
    and remark == explain(listed.reason, units) + suggestion(listed, household, units)

  doubt_about(listed.entry, explain(listed.reason, units) + suggestion(listed, household, units))
}

fn explain(reason: Reason, units: Units) -> Text {
  claim not result.is_empty()

  match reason {
    :unreadable(flaw) => flaw.message
    :no_birth_date =>
      "this name has no birth date: check it, or add a line like `Ann, 2015-06-01, born`"
    :two_birth_dates => "this name has more than one birth date"
    :no_usable_marks => "this name has no marks that can be used"
    :before_birth(born) => "dated before their birth on {born}"
    :in_the_future => "dated in the future"
    :too_old => "dated more than a lifetime after their birth"
    :impossible_height(age) => {
      usual = heights.show(typical.height(age), units)
      "too far from the usual {usual} at that age: check the units and the year"
    }
    :disagrees(found) => explain_disagreement(found, units)
    :repeats(line) => "repeats line {line}"
    :no_day_fits => "no day in that period fits the other marks"
  }
}

fn explain_disagreement(found: Disagreement, units: Units) -> Text {
  other = "line {found.kept.line}"
  height = heights.show(found.kept.height, units)

  // A count of days would pass off the day that we chose as the parent's.
  if found.kept.loose is some(loose) {
    return "doesn't fit {other}, which says {height} for {without_tabs(loose.words)}"
  }

  days = found.mark.age - found.kept.age
  gap = "{days.abs().with_noun("day", "days")} {if days > 0 { "earlier" } else { "later" }}"
  match found.conflict {
    :same_day => "{other} says {height} on the same day"
    :shrinks => "they'd have shrunk, as {other} says {height} {gap}"
    :too_fast => "too much growth, as {other} says {height} {gap}"
    :too_slow => "too little growth, as {other} says {height} {gap}"
  }
}

// Only a height between two accepted marks is offered as a correction, and only for an exact date.
fn suggestion(listed: SetAside, household: Family, units: Units) -> Text {
  if not doubts_the_height(listed.reason) { return "" }
  :mark(mark) = listed.entry.content else return ""
  if mark.date is :loose(_, _) { return "" }
  child = family.find_child(household.children, mark.name) else return ""
  :measured(height) = child.stature_at(mark.date.period(child.born).first) else return ""
  " (the other marks suggest {heights.show(height, units)})"
}

// Whether another height could mend the line. On a used mark's day, that mark already gives one.
fn doubts_the_height(reason: Reason) -> Bool {
  reason is :impossible_height(_)
    or (reason is :disagrees(found) and found.conflict is not :same_day)
}

fn with_outliers(take report: Text, found: [Outlier], units: Units) -> Text {
  heading = "Used, but far from the usual height:"
  with_section(report, heading, found, outlier => outlier_item(outlier, units))
}

fn outlier_item(outlier: Outlier, units: Units) -> Item {
  claim result is :doubt(line, _, _) and line == outlier.entry.line

  Comparison { usual, birth_line } = outlier.comparison
  doubt_about(
    outlier.entry,
    "the usual is {heights.show(usual, units)} at that age: "
      + "check this, and the birth date on line {birth_line}",
  )
}

fn with_put_back(take report: Text, children: [Child], units: Units) -> Text {
  heading = "To pencil back, from the floor up:"
  marks = repenciling.from_the_floor_up(children)
  with_section(report, heading, marks, used => put_back_item(used, units))
}

fn put_back_item(used: UsedMark, units: Units) -> Item {
  height = heights.show(used.mark.height, units)
  :indented("{height}: {used.child.name}, {day_of(used.child, used.mark)}")
}

fn doubt_about(entry: Entry, take remark: Text) -> Item {
  :doubt(entry.line, without_tabs(entry.text), remark)
}

// A tab in a quotation is just a gap, so it shouldn't be shown as a control character.
fn without_tabs(text: Str) -> Text {
  if text.has('\t') { text.replace("\t", "  ") } else { copy text }
}

// A loose mark's day is only our choice, so it mustn't look like one that the parent wrote.
fn day_of(child: Child, mark: Measurement) -> Text {
  "{if mark.loose is none { "" } else { "about " }}{child.date_at(mark.age)}"
}
