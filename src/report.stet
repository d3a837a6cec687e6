// Words what the checker prints. `top` is the folder as the user named it.
import printf
import ./check { Failure }
import ./markdown/tables
import ./page { Target }
import ./route { Route }
import ./site { Site }
import ./suggest { Replacement }

// Returns a path that works from where the command was run, so that an editor can open it.
fn path_text(top: Str, place: Route) -> Text {
  if place.names.is_empty() { return top }
  if top is "." | "./" { place.text() } else { "{top.trim_end_chars("/")}/{place.text()}" }
}

fn target_text(target: Target) -> Text {
  match target {
    :url(url) => url
    :undefined_label(label, _) => "[{label}]"
  }
}

fn replacement_text(target: Target, replacement: Replacement) -> Text {
  match replacement {
    :url(url) => url
    :label(label) if target is :undefined_label(_, true) => "[{tables.escape(label)}]"
    :label(label) => "[{label}]"
  }
}

fn advice(choices: [Text]) -> Text {
  match choices {
    [] => ""
    [only] => " (likely: {only})"
    else => " (equally likely: {choices.join(", ")})"
  }
}

pub fn failure_line(top: Str, failure: Failure, replacements: [Replacement]) -> Text {
  link = failure.link
  complaint = match failure.problem {
    :missing_file => "no such file"
    :missing_anchor => "no such anchor"
    :undefined_label => "undefined reference"
    :unreadable(reason) => "can't be checked ({reason})"
  }

  choices = replacements.map(replacement => replacement_text(link.target, replacement))
  position = "{path_text(top, failure.holder)}:{link.line}:{link.column}"
  printf.replace_control_chars(
    "{position}: {complaint}: {target_text(link.target)}{advice(choices)}"
  )
}

pub fn unchecked_lines(top: Str, site: Site) -> List<Text> {
  site.own.filter_map(
    place => "can't read {path_text(top, place)}: {try check.why_unchecked(site, place)}"
  )
}

pub fn summary(site: Site, failures: [Failure]) -> Text {
  pages = site.own.count(place => site.entries[place] is :page(_))
  broken = failures.count(failure => failure.problem is not :unreadable(_))
  "checked {pages.with_noun("page", "pages")}, found {broken.with_noun("broken link", "broken links")}"
}
