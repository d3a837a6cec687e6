// Finds the anchors or the labels that are like a broken one.
import ./likeness { Guess, Name, Wording, is_covered, stands_for }

pub type NameSearch { names: List<Name> }
  claim every name in @names { prepared(name.text) == name }

pub spec fn NameSearch.texts(self) -> [Text] { @names.map(name => name.text) }

// The result is optional so that a claim can call this without showing that it returns.
fn prepared(text: Str) -> Name? { Name(text) }

pub fn NameSearch.new(texts: [Text]) -> NameSearch {
  claim result.texts() == texts

  NameSearch { names: texts.map(text => Name(text)) }
}

// Every one of the texts that's alike, with its cost and its wording.
pub spec fn all_alike(wanted: Str, texts: [Text]) -> [Guess<Text>] {
  claim every guess in result { texts.has(guess.value) }

  texts.filter_map(text => if text.size <= Size.max_items() { judge(wanted, text) } else { none })
}

fn judge(wanted: Str, found: Str) -> Guess<Text>? {
  (name, other) = (try prepared(wanted), try prepared(found))
  cost = try likeness.cost(name, other)
  Guess { value: found, cost, wording: likeness.wording(name, other, cost) }
}

// Doesn't pick the likeliest yet, since a name that loses here may still rule out another page's.
// But one that costs more than another of its wording can make no difference, and isn't worth
// copying.
pub fn NameSearch.alike(self, text: Str) -> List<Guess<Text>> {
  claim stands_for(result, all_alike(text, @texts()))

  wanted = Name(text)
  var guesses = List<Guess<Text>>(), lowest = Wording.all.map(_ => likeness.unlike)
  for at, name in @names {
    invariant every guess in guesses {
      any known in @names { judge(text, known.text) == guess }
    }

    invariant every i in 0..at {
      if judge(text, @names[i].text) is some(guess) { is_covered(guess, guesses) }
    }

    invariant lowest.size == 3 and every wording: Wording {
      lowest[Int(wording)] == likeness.unlike or any guess in guesses {
        guess.wording == wording and guess.cost == lowest[Int(wording)]
      }
    }

    cost = likeness.cost(wanted, name) else continue
    wording = likeness.wording(wanted, name, cost)
    if cost > lowest[Int(wording)] { continue }
    lowest[Int(wording)] = cost
    guesses.push(Guess { value: name.text, cost, wording })
  }

  guesses
}
