part of succession

proof fn chosen_names_are_given(inherited: [Name?], briefs: [Brief], given: [Name]) {
  require inherited.size == briefs.size == given.size and are_all_different(inherited)
  require every i in 0..given.size {
    briefs[i].current == inherited[i] and names.keeps_its_choice(briefs, i, given)
  }

  claim every i in 0..given.size {
    if inherited[i]?.origin == :chosen { inherited[i] == given[i] }
  }
}

proof fn chosen_names_are_kept(
  found: [Street],
  before: [Street],
  laid: [Layout],
  ranked: [Overlap],
  given: [Name],
) {
  require found.size == laid.size == given.size
  require every overlap: Overlap { ranked.has(overlap) == is_overlap(overlap, laid, before) }
  require favor_the_chosen(given.map(name => some(name)), ranked, before)
  require every i in 0..found.size { found[i].layout == laid[i] and found[i].name == given[i] }
  claim streets.keep_chosen_names(found, before)

  prove every then in 0..before.size {
    every now in 0..found.size {
      ranked.has((now, then)) == streets.share_a_road(found[now], before[then])
    }
  }
}
