// A few subjects who are refused mustn't cost an erasure for each of the others, so a group that's
// refused is halved.

part of forget

// Erases a group together, or else each half of it, and returns those who are refused even alone.
// Each of those costs two attempts for each time that the group is halved. Going backward starts
// with the second half, but splits in the same place.
fn History.erase_by_halves(
  edit self,
  group: [Event.Subject],
  is_backward: Bool,
) -> List<(Event.Subject, Refusal)> {
  require group.size > 0
  decreases group.size
  spec before = old self
  proved require every subject in group { @register.subjects.has(subject) }
  claim @follows_by_erasures(before) and @has_totals_of(before)
  claim every subject in group {
    @is_cleared(subject) or any pair in result { pair.0 == subject }
  }

  claim before.refuses(group) or (result.is_empty() and before.erases_to(group, @entries))
  claim (result.size == group.size) == before.refuses_each_half(group)
  claim result.size <= group.size and every pair in result { group.has(pair.0) }
  claim if result.size == group.size {
    identical(self, before) and every pair in result { @refuses_alone(pair.0, pair.1) }
  } else {
    any subject in group { @is_cleared(subject) }
  }

  _ = @erase(group) catch refusal {
    if group is [subject] { return [(subject, refusal)] }
    (front, back) = (group[..group.size / 2], group[group.size / 2..])
    refused = @erase_by_halves(if is_backward { back } else { front }, is_backward)
    return refused + @erase_by_halves(if is_backward { front } else { back }, is_backward)
  }

  proof erased_group_is_not_refused(self, before, group, Set.of(group))
  prove @is_cleared(group[0]) and every subject in group { @is_cleared(subject) }
  prove @follows_by_erasures(before)
  []
}

// Whether this group is refused, and so are its halves, and theirs.
spec fn History.refuses_each_half(self, group: [Event.Subject]) -> Bool {
  @refuses(group)
    and if group.size > 1 {
      @refuses_each_half(group[..group.size / 2]) and @refuses_each_half(group[group.size / 2..])
    }
}
