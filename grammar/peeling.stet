// Takes affixes off a word, in every way that the rules could have put them on.
part of grammar

// A stem, and the affixes that make some word out of it.
pub data Peeling { stem: Text, ids: List<AffixId> }

// Returns every way to take a combination of affixes off a word, including taking none. The entry
// isn't known yet, so it may have any classes.
pub fn Grammar.peel(self, word: Str) -> List<Peeling> {
  claim every peeling: Peeling {
    if @leads_to(peeling, word) { result.has(peeling) }
  }

  // The peelings are grouped by their innermost affix. Apart from the whole word, an affix is only
  // tried on the groups of its partners.
  var groups: List<List<Peeling>> = [[Peeling { stem: word, ids: [] }]]
  var to_try: List<List<Size>> = List.filled(@spellings.size, [])
  for inner in reverse 0..@spellings.size {
    invariant to_try.size == @spellings.size and are_below(to_try, groups.size)
    invariant groups.size > 0 and groups[0].has(Peeling { stem: word, ids: [] })
    invariant every peeling: Peeling {
      if @leads_to(peeling, word) and every id in peeling.ids { id >= inner } {
        @has_filed(groups, to_try, peeling)
      }
    }

    group = @peel_groups(groups, to_try[inner], inner)
    if group.is_empty() { continue }

    push_to_each(edit to_try, @inner_partners[inner], groups.size)
    groups.push(group)
  }

  ungrouped(groups)
}

// Like `flatten`, but it copies no peeling.
fn ungrouped(take groups: List<List<Peeling>>) -> List<Peeling> {
  claim every group in old groups {
    every peeling in group { result.has(peeling) }
  }

  var found = List<Peeling>()
  for group in take groups { found.append(group) }
  found
}

// Takes one more affix off the first group, and then off those at these positions.
fn Grammar.peel_groups(
  self,
  groups: [List<Peeling>],
  positions: [Size],
  inner: AffixId,
) -> List<Peeling> {
  proved require inner < @spellings.size and groups.size > 0
  proved require every at in positions { at < groups.size }

  claim every deeper: Peeling {
    if any at, group in groups {
      (at == 0 or positions.has(at)) and @is_peeled_from_any(deeper, group, inner)
    } {
      result.has(deeper)
    }
  }

  var found = @peel_further(groups[0], inner)
  for at in positions { found.append(@peel_further(groups[at], inner)) }
  found
}

fn push_to_each(edit lists: List<List<Size>>, positions: [Size], item: Size) {
  proved require every at in positions { at < lists.size }

  claim lists.size == (old lists).size
  claim every at, list in lists {
    every one: Size {
      list.has(one) == ((old lists)[at].has(one) or (one == item and positions.has(at)))
    }
  }

  for at in positions { lists[at].push(item) }
}

// Takes one more affix off each of the peelings that it combines with.
fn Grammar.peel_further(self, peelings: [Peeling], inner: AffixId) -> List<Peeling> {
  proved require inner < @spellings.size

  claim every deeper: Peeling {
    if @is_peeled_from_any(deeper, peelings, inner) { result.has(deeper) }
  }

  var found = List<Peeling>()
  for peeling in peelings {
    if not peeling.ids.all(outer => @pairs.has((inner, outer))) { continue }
    stems = @spellings[inner].detach(peeling.stem)
    found.append(stems.map(stem => Peeling { stem, ids: [inner] + peeling.ids }))
  }

  found
}

// The claims are written in terms of these definitions, which are never compiled.

pub spec fn Grammar.leads_to(self, peeling: Peeling, word: Str) -> Bool {
  @all_combine(peeling.ids)
    and any classes: List<Text> { @attached(peeling.stem, peeling.ids, classes) == word }
}

spec fn Grammar.is_peeled_from(self, deeper: Peeling, peeling: Peeling, inner: AffixId) -> Bool {
  deeper.ids == [inner] + peeling.ids
    and (every outer in peeling.ids { @pairs.has((inner, outer)) })
    and @spellings.get(inner) is some(spelling)
    and any classes: List<Text> { spelling.attach(deeper.stem, classes) == peeling.stem }
}

spec fn Grammar.is_peeled_from_any(
  self,
  deeper: Peeling,
  group: [Peeling],
  inner: AffixId,
) -> Bool {
  any peeling in group { @is_peeled_from(deeper, peeling, inner) }
}

// Whether the peeling is in a group that each affix which could come off it next will be tried on.
spec fn Grammar.has_filed(
  self,
  groups: [List<Peeling>],
  to_try: [List<Size>],
  peeling: Peeling,
) -> Bool {
  any at, group in groups {
    group.has(peeling)
      and (at == 0
        or peeling.ids.size > 0 and every inner, positions in to_try {
          if @pairs.has((inner, peeling.ids[0])) { positions.has(at) }
        })
  }
}
