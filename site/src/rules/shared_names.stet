// The names in the sitter's note that could be taken for another pot's.
import unicode
import ./forecast { Forecast }
import ./note { Visit }
import ./pot { Pot }
import ./trip { label_of }

part proofs/name_matching

// A name as the note first spells it, and every pot that it fits.
pub data SharedName { key label: Text, pots: List<Pot> }

// A sitter can't tell pots apart by capitals, or by a double space, which the page shows as one.
fn as_read(label: Str) -> Text { unicode.name_key(label.words().list().join(" ")) }

// The names in the note that fit several pots, including pots that need no sitter or have no plan.
pub fn shared_names(note: [Visit], all: [Forecast]) -> List<SharedName> {
  // No name in the note fits two pots without a warning.
  claim every visit in note {
    every label in visit.pots { is_clear_or_warned(label, all, result) }
  }

  // A warning has just the pots that its name fits, and there are several.
  claim every warning in result {
    warning.pots.size > 1 and warning.pots == pots_called(warning.label, all)
  }

  // No name has two warnings.
  claim every at in 0..result.size {
    every earlier in 0..at { as_read(result[earlier].label) != as_read(result[at].label) }
  }

  named = all.map(it => (as_read(label_of(it)), it.pot))
  labels = Set.of(note.flat_map(visit => visit.pots))
  var warnings = List<SharedName>()
  for label in labels {
    invariant every done in labels { _rest.has(done) or is_clear_or_warned(done, all, warnings) }
    invariant every it in warnings { it.pots.size > 1 and it.pots == pots_called(it.label, all) }

    name = as_read(label)
    pots = named.filter(it => it.0 == name).map(it => it.1)
    proof names_find_their_pots(label, all, named)
    if pots.size > 1 and not warnings.any(it => as_read(it.label) == name) {
      warnings.push(SharedName { label, pots })
    }
  }

  warnings
}

spec fn pots_called(label: Str, all: [Forecast]) -> [Pot] {
  all.filter(it => as_read(label_of(it)) == as_read(label)).map(it => it.pot)
}

spec fn is_clear_or_warned(label: Str, all: [Forecast], warnings: [SharedName]) -> Bool {
  pots_called(label, all).size < 2 or any it in warnings { as_read(it.label) == as_read(label) }
}
