// Reads what follows the word `expect`.
import scan { Scanner }
import ./members { Members }
import ./parse { parse_expression, parse_listed, parse_path }
import ./syntax { Expectation, Expression, Path, Rule, Timing, Unreadable }
import ./words { eat_keyword, parse_list, parse_name, refuse }

pub fn parse_expectation(edit input: Scanner, members: Members) -> Expectation fails Unreadable {
  rule = parse_rule(edit input, members)
  Expectation { rule, timing: parse_timing(edit input) }
}

fn parse_timing(edit input: Scanner) -> Timing {
  if eat_keyword(edit input, "at") {
    if not eat_keyword(edit input, "end") { refuse(input, "“end”") }
    return :at_end
  }

  if eat_keyword(edit input, "between") {
    if not eat_keyword(edit input, "lines") { refuse(input, "“lines”") }
    return :between_lines
  }

  :every_step
}

fn parse_rule(edit input: Scanner, members: Members) -> Rule {
  if eat_keyword(edit input, "nothing") {
    if eat_keyword(edit input, "lost") { return :nothing_lost }
    if eat_keyword(edit input, "dangling") { return :nothing_dangling }
    refuse(input, "“lost” or “dangling”")
  }

  subject = parse_path(edit input, members)
  if input.eat_token("==") {
    return :compares(subject, parse_expression(edit input, members), true)
  }

  if input.eat_token("!=") {
    return :compares(subject, parse_expression(edit input, members), false)
  }

  if eat_keyword(edit input, "loops") { return :loops(subject, parse_by(edit input)) }
  if eat_keyword(edit input, "reaches") { return parse_reaches(edit input, members, subject) }
  if eat_keyword(edit input, "visits") {
    names = parse_list(edit input, rest => parse_listed(edit rest, members))
    return :visits(subject, parse_by(edit input), names)
  }

  if not eat_keyword(edit input, "mirrors") {
    refuse(input, "“loops”, “reaches”, “visits”, “mirrors”, “==” or “!=”")
  }

  field = parse_name(edit input, "a field")
  if not eat_keyword(edit input, "from") { refuse(input, "“from” and where to start") }
  :mirrors(parse_path(edit input, members), field, subject.text())
}

fn parse_reaches(edit input: Scanner, members: Members, from: Path) -> Rule {
  goal = parse_expression(edit input, members)
  field = parse_by(edit input)

  // Taken at its word, "head reaches head" would hold without a single hop.
  if goal is :path(path) and path.text() == from.text() { return :loops(from, field) }
  :reaches(from, field, goal)
}

fn parse_by(edit input: Scanner) -> Text {
  if eat_keyword(edit input, "by") { parse_name(edit input, "a field") } else { "next" }
}
