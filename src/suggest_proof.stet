// Lemmas for the Suggester's claims.
part of suggest

proof fn same_finalists(wanted: Route, a: [Destination], b: [Destination]) {
  require have_same_items(a, b)
  claim have_same_items(winners(folder_rivals(wanted, a)), winners(folder_rivals(wanted, b)))

  same_winners(folder_rivals(wanted, a), folder_rivals(wanted, b))
}
