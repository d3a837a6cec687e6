// Words what the checker prints. `top` is the folder as the user named it.
import printf
import ./check { Failure }
import ./fix { Fix }
import ./mend { Results }
import ./page { Target }
import ./question { Question }
import ./replacement { Replacement }
import ./revise { Refusal }
import ./route { Route }
import ./site { Site }

// Returns a path that works from where the command was run, so that an editor can open it.
fn path_text(top: Str, place: Route) -> Text {
  if place.names.is_empty() { return top }
  if top is "." | "./" { place.text() } else { "{top.trim_end_chars("/")}/{place.text()}" }
}

fn target_text(target: Target) -> Text {
  match target {
    :url(url) => url
    :undefined_label(label, _) => "[{label}]"
  }
}

fn choice_text(replacement: Replacement) -> Text {
  // A URL is printed just as it would be written.
  claim if replacement.meaning is :url(_)
      and not replacement.spelling.chars.remaining().any(char => char.is_unsafe_to_print()) {
    result == replacement.spelling
  }

  printf.replace_control_chars(match replacement.meaning {
    :url(_) => replacement.spelling
    :label(_) => "[{replacement.spelling}]"
  })
}

// One choice is called likely only if there's no other.
spec fn advice_for(choices: [Text]) -> [u8] {
  if choices.is_empty() { return [] }
  (if choices.size == 1 { " (likely: " } else { " (equally likely: " }) + choices.join(", ") + ")"
}

fn advice(choices: [Text]) -> Text {
  claim result == advice_for(choices)

  match choices {
    [] => ""
    [only] => " (likely: {only})"
    else => " (equally likely: {choices.join(", ")})"
  }
}

fn position(top: Str, failure: Failure) -> Text {
  claim result.ends_with(":{failure.link.position.line}:{failure.link.position.column}")

  path = printf.replace_control_chars(path_text(top, failure.holder))
  "{path}:{failure.link.position.line}:{failure.link.position.column}"
}

pub fn failure_line(top: Str, failure: Failure, replacements: [Replacement]) -> Text {
  // The line starts with the link's position, and ends with every one of the replacements.
  claim result.starts_with(position(top, failure))
  spec ending = advice_for(replacements.map(each => choice_text(each)))
  claim appears_at(result, ending, result.size - ending.size)

  link = failure.link
  complaint = match failure.problem {
    :missing_file => "no such file"
    :missing_anchor => "no such anchor"
    :undefined_label => "undefined reference"
    :unreadable(reason) => "can't be checked ({reason})"
  }

  message = printf.replace_control_chars("{complaint}: {target_text(link.target)}")
  choices = replacements.map(replacement => choice_text(replacement))
  "{position(top, failure)}: {message}{advice(choices)}"
}

pub fn unchecked_lines(top: Str, site: Site) -> List<Text> {
  site.own.filter_map(
    place => "can't read {path_text(top, place)}: {try check.why_unchecked(site, place)}"
  )
}

pub fn summary(site: Site, failures: [Failure]) -> Text {
  pages = site.own.count(place => site.entries[place] is :page(_))
  broken = failures.count(failure => failure.problem is not :unreadable(_))
  "checked {pages.with_noun("page", "pages")}, found {broken.with_noun("broken link", "broken links")}"
}

pub fn question_text(top: Str, question: Question) -> Text {
  shown = question.offers[0]
  var text =
    "{failure_line(top, shown.failure, [])} ({question.offers.size.with_noun("link", "links")})\n"
  for index, replacement in shown.replacements {
    text.add("  {index + 1}. {choice_text(replacement)}\n")
  }

  text + "Type a number, nothing to skip this, or q to skip the rest."
}

fn change_text(fix: Fix) -> Text {
  target = fix.failure.link.target
  "{printf.replace_control_chars(target_text(target))} -> {choice_text(fix.replacement)}"
}

pub fn fixed_line(top: Str, fix: Fix) -> Text {
  // A text is never changed silently.
  claim if fix.with_echo {
    result.ends_with(" (and its text)")
  } else {
    result.ends_with(change_text(fix))
  }

  remark = if fix.with_echo { " (and its text)" } else { "" }
  "{position(top, fix.failure)}: fixed: {change_text(fix)}{remark}"
}

fn refused_line(top: Str, fix: Fix, refusal: Refusal) -> Text {
  verdict = if fix.with_echo { "text not changed" } else { "not fixed" }
  "{position(top, fix.failure)}: {verdict} ({refusal.reason}): {change_text(fix)}"
}

// Says why each fix that was chosen isn't written.
pub fn unfixed_lines(top: Str, results: Results) -> List<Text> {
  results.refused.map(((fix, refusal)) => refused_line(top, fix, refusal))
    + results.linked.map(place => "not fixing {path_text(top, place)}: it's a symbolic link")
    + results.unsaved.map(((place, reason)) => "can't save {path_text(top, place)}: {reason}")
}

pub fn fixed_summary(written: [Fix]) -> Text {
  pages = Set.of(written.map(fix => fix.failure.holder)).size
  "fixed {written.size.with_noun("link", "links")} in {pages.with_noun("page", "pages")}"
}
