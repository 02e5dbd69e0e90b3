// What an erasure reports once it's carried out.

part of forget

// Lists things by their positions. It names no subject and quotes no event, so it can be kept after
// they're gone.
pub data Receipt {
  blanked: List<Size> = [],
  // The events that now have a stand-in.
  replaced: List<Size> = [],
  rebuilt_snapshots: List<Size> = [],
  // The views that came out differently when they were rebuilt.
  changed_views: List<Text> = [],
  // The events that concern a chosen subject, and were left as they are.
  held_events: List<HeldEvent> = [],
  // The snapshots that still involve a chosen subject, since they come after a held event.
  held_snapshots: List<Size> = [],
}

pub data HeldEvent { position: Size, holds: List<Text> }

HeldEvent is Shown {
  fn text(self) -> Text { "event {@position} is held for {@holds.join(", ")}" }
}

// Whether the subjects are gone. If not, erase them again once the holds are released.
pub fn Receipt.is_complete(self) -> Bool { @held_events.is_empty() }

pub spec fn Receipt.lists_any_erased(self) -> Bool { @blanked.size > 0 or @replaced.size > 0 }

pub spec fn Receipt.lists_as_held(self, position: Int) -> Bool {
  any held in @held_events { held.position == position }
}

// Whether each list of positions is in order, and has none twice.
pub spec fn Receipt.is_in_order(self) -> Bool {
  is_increasing(@blanked)
    and is_increasing(@replaced)
    and is_increasing(@rebuilt_snapshots)
    and is_increasing(@held_snapshots)
}

spec fn is_increasing(positions: [Size]) -> Bool {
  every later in 0..positions.size {
    every earlier in 0..later { positions[earlier] < positions[later] }
  }
}

// Whether a receipt's held events are in order, each with the names of just the holds on it.
pub spec fn History.lists_holds(self, receipt: Receipt) -> Bool {
  every index, held in receipt.held_events {
    (every earlier in 0..index { receipt.held_events[earlier].position < held.position })
      and every name: Text { held.holds.has(name) == @is_held_by(name, held.position) }
  }
}

// Whether a receipt lists as rebuilt just the snapshots that come after an erased event.
pub spec fn History.lists_rebuilt_snapshots(self, receipt: Receipt) -> Bool {
  every end: Size {
    follows_erased = any at in 0..end { receipt.blanked.has(at) or receipt.replaced.has(at) }
    receipt.rebuilt_snapshots.has(end) == (@has_snapshot(end) and follows_erased)
  }
}

// Whether a receipt lists as held just the snapshots that come after a held event.
pub spec fn History.lists_held_snapshots(self, receipt: Receipt) -> Bool {
  every end: Size {
    follows_held = any held in receipt.held_events { held.position < end }
    receipt.held_snapshots.has(end) == (@has_snapshot(end) and follows_held)
  }
}
