// How the day is divided: blocks that each have one backdrop, cut into slots of one length.
import json { Json }
import ./times { Minute, Period, minutes_per_day }

// One line of text that someone typed, which is safe to draw and to write in a note.
pub type Line = Text where it.chars.all(char => not char.is_unsafe_to_print() and char is not '\n')
pub type Name = Line where not it.is_blank()

pub type SlotMinutes = Int where 1 <= it <= minutes_per_day

pub data Block { period: Period, backdrop: Name }
pub data Slot { period: Period, backdrop: Name }

// Time that's in no block is a break.
pub type Layout { pub readonly slot_minutes: SlotMinutes, pub readonly blocks: List<Block> }
  claim not @blocks.is_empty(), "the day has no blocks"
  // allow(slow-guard): a day has room for at most 1,440 blocks.
  claim every i, later in @blocks {
    every j in 0..i { @blocks[j].period.end <= later.period.start }
  },
    "the blocks overlap or are out of order"

pub Layout is Json

pub type Flaw = no_blocks | overlap(Period, Period) | too_short(Period)

// The blocks can be in any order.
pub fn Layout.new(slot_minutes: SlotMinutes, unsorted: [Block]) -> Layout {
  blocks = unsorted.sorted_by(block => block.period.start)
  if blocks.is_empty() { fail Flaw.no_blocks }
  for i, block in blocks {
    if block.period.end - block.period.start < slot_minutes { fail Flaw.too_short(block.period) }
    if blocks[..i].first_where(earlier => earlier.period.end > block.period.start) is some(other) {
      fail Flaw.overlap(other.period, block.period)
    }
  }

  Layout { slot_minutes, blocks }
}

// A block's slots run back to back from its start, and one that would run past its end is left out.
spec fn begins_slot(block: Period, slot_minutes: SlotMinutes, start: Int) -> Bool {
  block.start <= start
    and start + slot_minutes <= block.end
    and (start - block.start) % slot_minutes == 0
}

// Whether a slot with this backdrop begins at `start`.
pub spec fn Layout.offers(self, start: Int, backdrop: Str) -> Bool {
  any block in @blocks {
    block.backdrop == backdrop and begins_slot(block.period, @slot_minutes, start)
  }
}

// Returns the start of each slot that has this backdrop, earliest first.
pub fn Layout.starts_with(self, backdrop: Str) -> List<Minute> {
  claim every start: Minute { result.has(start) == @offers(start, backdrop) }

  var starts = List<Minute>()
  for block in @blocks {
    if block.backdrop == backdrop { starts.append(slot_starts(block.period, @slot_minutes)) }
  }

  starts
}

fn slot_starts(block: Period, slot_minutes: SlotMinutes) -> List<Minute> {
  claim every start: Minute { result.has(start) == begins_slot(block, slot_minutes, start) }
  claim every i, later in result {
    every j in 0..i { result[j] + slot_minutes <= later }
  }

  var starts = List<Minute>()
  for minute in block.start..block.end {
    if (minute - block.start) % slot_minutes == 0 and minute + slot_minutes <= block.end {
      starts.push(minute)
    }
  }

  starts
}

// Two slots that start at different times don't overlap, and a slot has only one backdrop.
pub proof fn slots_are_apart(
  layout: Layout,
  start: Minute,
  backdrop: Str,
  later: Minute,
  other: Str,
) {
  require layout.offers(start, backdrop), layout.offers(later, other)
  claim if start < later { start + layout.slot_minutes <= later }
  claim if start == later { backdrop == other }
}

// The list has each of the day's slots once, earliest first, and has nothing else.
pub spec fn Layout.is_cut_into(self, slots: [Slot]) -> Bool {
  (every slot in slots { @has_slot(slot) })
    and (every start: Minute {
      every block in @blocks {
        if begins_slot(block.period, @slot_minutes, start) {
          any slot in slots { slot.period.start == start }
        }
      }
    })
    and every i, later in slots {
      every j in 0..i { slots[j].period.end <= later.period.start }
    }
}

pub spec fn Layout.has_slot(self, slot: Slot) -> Bool {
  @offers(slot.period.start, slot.backdrop) and slot.period.end == slot.period.start + @slot_minutes
}

// Returns all the day's slots, earliest first.
pub fn Layout.slots(self) -> List<Slot> {
  claim @is_cut_into(result)

  @blocks.flat_map(block => slot_starts(block.period, @slot_minutes).map(start => {
    Slot { period: Period { start, end: start + @slot_minutes }, backdrop: block.backdrop }
  }))
}

// Returns each backdrop once, in the order of its first use.
pub fn Layout.backdrops(self) -> List<Name> { Set.of(@blocks.map(block => block.backdrop)).keys() }
