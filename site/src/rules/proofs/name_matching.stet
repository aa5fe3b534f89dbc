// The step behind the claim that a warning has just the pots that its name fits.
part of shared_names

proof fn names_find_their_pots(label: Str, all: [Forecast], named: [(Text, Pot)]) {
  require named.size == all.size
  require every at in 0..all.size {
    named[at].0 == as_read(label_of(all[at])) and named[at].1 == all[at].pot
  }

  claim named.filter(it => it.0 == as_read(label)).map(it => it.1) == pots_called(label, all)

  if all.size > 0 {
    names_find_their_pots(label, all[..all.size - 1], named[..all.size - 1])
  }
}
