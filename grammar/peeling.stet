// Takes affixes off a word, in every way that the rules could have put them on.
part of grammar

// What's left of a word, and the affixes that were taken off it.
pub data Peeling { remainder: Text, ids: List<AffixId> }

// Returns every way to take a combination of affixes off a word, including taking none. The entry
// isn't known yet, so it may have any classes.
pub fn Grammar.peel(self, word: Str) -> List<Peeling> {
  claim every peeling: Peeling {
    if @leads_to(peeling, word) { result.has(peeling) }
  }

  unpeeled: List<Peeling> = [Peeling { remainder: word, ids: [] }]

  // Affixes come off from the outermost inward. Each one that does adds a group, which has the
  // peelings where it's the innermost.
  var groups = List<List<Peeling>>()

  // For each affix, the positions in `groups` of those that its outer partners have added. It can't
  // come off any other group, and a large grammar makes too many to try.
  var partner_groups: List<List<Size>> = List.filled(@spellings.size, [])
  for inner in reverse 0..@spellings.size {
    invariant partner_groups.size == @spellings.size and are_below(partner_groups, groups.size)
    invariant every peeling: Peeling {
      if @leads_to(peeling, word)
          and peeling.ids.size > 0
          and every id in peeling.ids { id >= inner } {
        @has_filed(groups, partner_groups, peeling)
      }
    }

    group = @group_for(inner, unpeeled, groups, partner_groups[inner])
    if group.is_empty() { continue }

    push_to_each(edit partner_groups, @inner_partners[inner], groups.size)
    groups.push(group)
  }

  concatenated(unpeeled, groups)
}

// Takes an affix off the unpeeled word, and then off the groups at these positions.
fn Grammar.group_for(
  self,
  inner: AffixId,
  unpeeled: [Peeling],
  groups: [List<Peeling>],
  positions: [Size],
) -> List<Peeling> {
  proved require inner < @spellings.size and every at in positions { at < groups.size }

  claim every deeper: Peeling {
    if @is_peeled_from_any(deeper, unpeeled, inner) or any at, group in groups {
      positions.has(at) and @is_peeled_from_any(deeper, group, inner)
    } {
      result.has(deeper)
    }
  }

  var found = @peel_further(unpeeled, inner)
  for at in positions { found.append(@peel_further(groups[at], inner)) }
  found
}

// Takes one more affix off each of the peelings that it combines with.
fn Grammar.peel_further(self, peelings: [Peeling], inner: AffixId) -> List<Peeling> {
  proved require inner < @spellings.size

  claim every deeper: Peeling {
    if @is_peeled_from_any(deeper, peelings, inner) { result.has(deeper) }
  }

  var found = List<Peeling>()
  for peeling in peelings {
    if not peeling.ids.all(outer => @pairs.has((inner, outer))) { continue }
    remainders = @spellings[inner].detach(peeling.remainder)
    found.append(remainders.map(remainder => Peeling { remainder, ids: [inner] + peeling.ids }))
  }

  found
}

fn push_to_each(edit lists: List<List<Size>>, positions: [Size], item: Size) {
  proved require every at in positions { at < lists.size }

  claim lists.size == (old lists).size
  claim every at, list in lists {
    every one: Size {
      list.has(one) == ((old lists)[at].has(one) or (one == item and positions.has(at)))
    }
  }

  for at in positions { lists[at].push(item) }
}

// Like `first + rest.flatten()`, but it copies no peeling.
fn concatenated(take first: List<Peeling>, take rest: List<List<Peeling>>) -> List<Peeling> {
  claim every peeling in old first { result.has(peeling) }
  claim every group in old rest {
    every peeling in group { result.has(peeling) }
  }

  for group in take rest { first.append(group) }
  first
}

// The claims are written in terms of these definitions, which are never compiled.

pub spec fn Grammar.leads_to(self, peeling: Peeling, word: Str) -> Bool {
  @all_combine(peeling.ids)
    and any classes: List<Text> { @attached(peeling.remainder, peeling.ids, classes) == word }
}

spec fn Grammar.is_peeled_from(self, deeper: Peeling, peeling: Peeling, inner: AffixId) -> Bool {
  deeper.ids == [inner] + peeling.ids
    and (every outer in peeling.ids { @pairs.has((inner, outer)) })
    and @spellings.get(inner) is some(spelling)
    and any classes: List<Text> {
      spelling.attach(deeper.remainder, classes) == peeling.remainder
    }
}

spec fn Grammar.is_peeled_from_any(
  self,
  deeper: Peeling,
  group: [Peeling],
  inner: AffixId,
) -> Bool {
  any peeling in group { @is_peeled_from(deeper, peeling, inner) }
}

// Whether the peeling is in a group that each affix which could come off it next will be tried on.
spec fn Grammar.has_filed(
  self,
  groups: [List<Peeling>],
  partner_groups: [List<Size>],
  peeling: Peeling,
) -> Bool {
  peeling.ids.size > 0 and any at, group in groups {
    group.has(peeling) and every inner, positions in partner_groups {
      if @pairs.has((inner, peeling.ids[0])) { positions.has(at) }
    }
  }
}
