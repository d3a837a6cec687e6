import ./marks { Form, Mark, spell }
import ./page
import ./samples { site_of }
import ./suggest { Suggester }

fn leads_to_intro(source: Str) -> Bool {
  page.parse(source).links.any(link => link.target is :url(url) and url.ends_with("#1-intro"))
}

// The marks are written before a broken link, in what it should be changed to, and after it.
fn check_pasting(form: Form, in_table: Bool, before: Str, inside: Str, after: Str) {
  line = "x {before}{form.link}{after}{if in_table { "\n|-|" } else { "" }}"
  source = "{line}\n\n# 1 Intro\n\n[reads {inside} ]: #1-intro"
  broken = if form.is_label { "[read]" } else { "?{inside}#intro" }
  site = site_of([("a.md", source.replace("@", broken)[..])])
  var suggester = Suggester(site)
  for failure in check.failures(site) {
    if failure.problem is :missing_file { continue }  // The marks made a link of their own.
    pasted = suggester.replacements(failure)
      .map(replacement => source.replace("@", choice_text(replacement)))
    expect pasted.filter(mended => not leads_to_intro(mended)) == []
  }
}

test "a suggestion makes a working link where it's pasted, between any two marks" {
  (form, in_table) = (each(Form.all), each(false, true))
  for before in Mark.all {
    for inside in Mark.all {
      for after in Mark.all {
        check_pasting(form, in_table, before.text, inside.text, after.text)
      }
    }
  }
}

test "a suggestion makes a working link where it's pasted, in any jumble of marks" (
  form: Form,
  in_table: Bool,
  before: List<Mark>,
  inside: List<Mark>,
  after: List<Mark>,
) {
  check_pasting(form, in_table, spell(before), spell(inside), spell(after))
}
