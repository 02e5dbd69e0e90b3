// A few subjects who are refused mustn't cost an erasure for each of the others, so a group that's
// refused is halved.

part of forget

// Which half is tried first. A group is split in the same place either way.
type Direction = forward | backward

// Erases a group together, or else each half of it, and adds what came of that to the round. Each
// subject who is refused even alone costs two attempts for each time that the group is halved.
fn History.erase_by_halves(
  edit self,
  group: [Event.Subject],
  direction: Direction,
  edit round: Round<Event.Subject>,
) {
  require group.size > 0
  decreases group.size
  spec before = old self
  spec earlier = old round
  proved require every subject in group { @register.subjects.has(subject) }
  claim @follows_by_erasures(before) and @has_totals_of(before)
  claim every subject in group { @is_cleared(subject) or round.refusals.has(subject) }
  claim every subject, _ in earlier.refusals { round.refusals.has(subject) }

  claim before.refuses(group)
    or (identical(round.refusals, earlier.refusals) and before.erases_to(group, @entries))
  claim round.has_erased == (earlier.has_erased or not before.refuses_each_half(group))
  claim if before.refuses_each_half(group) {
    identical(self, before) and every subject, refusal in round.refusals {
      identical(earlier.refusals.get(subject), some(refusal)) or @refuses_alone(subject, refusal)
    }
  } else {
    any subject in group { @is_cleared(subject) }
  }

  _ = @erase(group) catch refusal {
    if group is [subject] {
      round.refusals[subject] = refusal
      return
    }

    (front, back) = (group[..group.size / 2], group[group.size / 2..])
    @erase_by_halves(if direction is :forward { front } else { back }, direction, edit round)
    @erase_by_halves(if direction is :forward { back } else { front }, direction, edit round)
    return
  }

  proof erased_group_is_not_refused(self, before, group, Set.of(group))
  prove @is_cleared(group[0]) and every subject in group { @is_cleared(subject) }
  prove @follows_by_erasures(before)
  round.has_erased = true
}

// Whether this group is refused, and so are its halves, and theirs.
spec fn History.refuses_each_half(self, group: [Event.Subject]) -> Bool {
  @refuses(group)
    and if group.size > 1 {
      @refuses_each_half(group[..group.size / 2]) and @refuses_each_half(group[group.size / 2..])
    }
}
