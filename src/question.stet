// Gathers the links that one answer can fix, and reads the answer.
import ./check { Failure }
import ./fix { Fix }
import ./local_url
import ./markdown/syntax
import ./replacement { Meaning, Replacement }
import ./route { Route }

// A broken link, with its suggestions in the report's order.
pub data Offer { failure: Failure, replacements: List<Replacement> }

// The first offer is the one that's shown.
pub data Question { offers: List<Offer> }

// What a link names, however it's spelled: a file and an anchor, or a page and one of its labels.
data Aim { place: Route, name: Text, is_label: Bool }

fn Aim.of(holder: Route, meaning: Meaning) -> Aim {
  match meaning {
    :url(text) => {
      url = local_url.parse(text) else panic("a link that isn't local was called broken")
      Aim { place: url.place(holder), name: url.fragment, is_label: false }
    }
    :label(label) => Aim { place: holder, name: syntax.label_key(label), is_label: true }
  }
}

fn Offer.named(self) -> Aim { Aim.of(@failure.holder, Meaning.of(@failure.link.target)) }

// Each page spells the targets in its own way, and so may list them in another order.
fn Offer.aims(self) -> List<Aim> {
  @replacements.map(replacement => Aim.of(@failure.holder, replacement.meaning))
}

fn Offer.subject(self) -> (Aim, List<Aim>) {
  (@named(), @aims().sorted_by(aim => (aim.place.ups, aim.place.names[..], aim.name[..])))
}

// Returns the questions in the order of their first offers.
pub fn gather(offers: [Offer]) -> List<Question> {
  offers.group_by(offer => offer.subject()).map((_, shared) => Question { offers: shared })
}

// Sends each link to the target that the first offer has at this index.
pub fn Question.choose(self, index: Int) -> List<Fix> {
  chosen = @offers[0].aims()[index]
  @offers.map(offer => {
    at = offer.aims().find(chosen) else panic("a question's links have different targets")
    Fix { failure: offer.failure, replacement: offer.replacements[at] }
  })
}

pub type Answer = choose(index: Int) | skip | quit

// Returns none if the question has to be asked again.
pub fn Question.read_answer(self, line: [u8]) -> Answer? {
  if line.is_empty() { return :skip }
  if line == "q".bytes { return :quit }
  for index in 0..@offers[0].replacements.size {
    if line == "{index + 1}".bytes { return :choose(index) }
  }

  none
}
