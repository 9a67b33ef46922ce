// Lemmas about the order of suggestions.
part of suggestions

proof fn dealing_keeps_order(
  merged: [Suggestion],
  a: [Suggestion],
  b: [Suggestion],
  first: Equipment,
) {
  require every place, each in merged { is_dealt(each, place, a, b) }
  require every each in a { each.tests == first }
  require every each in b { each.tests != first }
  require a.sorted((x, y) => is_better(x, y)), b.sorted((x, y) => is_better(x, y))

  claim are_in_turns(merged, first)
  claim are_best_first(merged, first)
}

proof fn same_weights(
  wafer: Wafer,
  log: HandlingLog,
  entries: [MapEntry<Equipment, Int>],
  rivals: [Suspect],
) {
  require entries.size == rivals.size
  require every i, entry in entries {
    entry.key == rivals[i].equipment and entry.value == max(rivals[i].points, 0)
  }

  claim entries.sum(rival => weight(wafer.verdict(log, rival.key), rival.value))
    == doubt(wafer, log, rivals)
}
