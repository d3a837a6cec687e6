import ./samples { site_of }
import ./suggest { Suggester }

fn questions_in(files: [(Str, Str)]) -> List<Question> {
  sample = site_of(files)
  var suggester = Suggester(sample)
  gather(check.failures(sample)
    .map(failure => Offer { failure, replacements: suggester.replacements(failure) }))
}

// Returns the pages and the lines that each question covers.
fn coverage(files: [(Str, Str)]) -> List<Text> {
  questions_in(files).map(question => {
    question.offers
      .map(offer => "{offer.failure.holder.text()}:{offer.failure.link.position.line}")
      .join(" ")
  })
}

test "links that name one file and anchor share a question, however they're spelled" {
  expect coverage([
    ("a.md", "[x](b/c.md#team)\n[x](b/c.md#Team)\n[x](/b/./c.md?x#t%65am)\n[x](c.md#team)"),
    ("b/c.md", "[x](#team)\n# Team rota"),
  ]) == ["a.md:1 a.md:3 b/c.md:1", "a.md:2", "a.md:4"]
}

test "links that are offered other targets don't share one" {
  expect coverage([("a.md", "[x](setup.md#L3)\n[x](setup.md?plain=1#L3)"), ("setups.md", "")])
    == ["a.md:1", "a.md:2"]
}

test "a label's question covers its uses in its own page" {
  source = "[x][in|ot]\n[IN|OT][]\n[x][in|ou]\n\n|[x][in\\|ot]|\n|-|\n\n[in|out]: a.md"
  expect coverage([("a.md", source), ("b.md", "[x][in|ot]\n\n[in|out]: a.md")])
    == ["a.md:1 a.md:2 a.md:5", "a.md:3", "b.md:1"]
}

test "each link gets the chosen target in its own spelling, though its list has another order" {
  [question] = questions_in([
    ("a.md", "[x](faq.md)"),
    ("app/faq.md", ""),
    ("db/b.md", "[x](../faq.md?x)\n[x](/faq.md)"),
    ("db/Z/faq.md", ""),
    ("app/c.md", "[x](../faq.md)"),
  ]) else panic("there isn't one question")
  expect question.choose(0).map(fix => (fix.replacement.meaning, fix.replacement.spelling))
    == ["app/faq.md", "../app/faq.md?x", "/app/faq.md", "faq.md"].map(
      url => (Meaning.url(url), "{url}")
    )
}

test "an answer is a listed number, an empty line or q" {
  question = questions_in([("a.md", "[x](#car)\n# Cart\n# Card")])[0]
  expect question.read_answer("1") == :choose(0) and question.read_answer("2") == :choose(1)
  expect question.read_answer("") == :skip and question.read_answer("q") == :quit
  expect question.read_answer(each("0", "3", "-1", "+1", "01", "1 2", " ", "Q", "yes")) is none
  expect question.read_answer([0xff]) is none
}
