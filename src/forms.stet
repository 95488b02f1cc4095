// What's typed into the forms, and how it's read.
import unicode
import ./day { Day, Heading, Request }
import ./layout { Block, Layout, Line, Name, SlotMinutes }
import ./times

// Why a form wasn't accepted, in words for the person who filled it in.
pub data Problem { message: Text }

pub data DayForm {
  title: Text = "",
  details: Text = "",
  slot_minutes: Text = "",
  blocks: Text = "",
}

pub fn DayForm.of(current: Day) -> DayForm {
  DayForm {
    title: current.heading.title,
    details: current.heading.details,
    slot_minutes: "{current.layout.slot_minutes}",
    blocks: current.layout.blocks.map(block_text).join(", "),
  }
}

// A backdrop such as "PM white" would be read as part of a period that has no am or pm of its own.
fn block_text(block: Block) -> Text {
  plain = "{block.period.text()} {block.backdrop}"
  is_clear = (read_block(plain).period == block.period) catch _ { false }
  if is_clear { plain } else { "{block.period.twelve_hour_text()} {block.backdrop}" }
}

pub fn DayForm.heading(self) -> Heading {
  Heading { title: read_name(@title, "the company's name"), details: read_line(@details) }
}

// A backdrop that's typed in two ways, such as Grey and grey, is one backdrop. Those that people
// have already `chosen` keep their spelling. Only one that's already `saved` may have a period in
// its name.
pub fn DayForm.layout(self, chosen: [Name] = [], saved: [Name] = []) -> Layout {
  slot_minutes = read_slot_minutes(without_marks(@slot_minutes))
    else fail Problem { message: "A slot has to be from 1 to 1440 minutes long." }

  saved_keys = Set.of(saved.map(name => unicode.name_key(name)))
  var spellings = Map.of(chosen, name => (unicode.name_key(name), name))
  var blocks = List<Block>()
  for part in without_marks(@blocks).replace("\n", ",").split(',') {
    if part.is_blank() { continue }
    block = read_block(part)
    key = unicode.name_key(block.backdrop)
    if not saved_keys.has(key) and has_period(block.backdrop) {
      fail Problem {
        message: "Put a comma between blocks. \"{part.trim()}\" has more than one period.",
      }
    }

    backdrop = spellings.get_or_insert(key, block.backdrop)
    blocks.push(Block { period: block.period, backdrop })
  }

  Layout.new(slot_minutes, blocks) catch flaw {
    message = match flaw {
      :no_blocks => "Enter at least one block, such as 9-12 Grey."
      :overlap(first, second) => "The blocks {first.text()} and {second.text()} overlap."
      :too_short(period) => "The block {period.text()} is shorter than one slot."
    }

    fail Problem { message }
  }
}

fn read_slot_minutes(typed: Str) -> SlotMinutes? { SlotMinutes.of(try typed.trim().to_int()) }

// Reads a block such as "9 am to 12 pm Light grey". The period is the longest run of words that
// reads as one, so that a "pm" is never taken for part of the backdrop's name.
fn read_block(typed: Str) -> Block {
  words = unicode.words(typed)
  for count in reverse 1..=min(words.size, max_period_words) {
    period = times.parse_period(words[..count].join(" ")) catch mistake {
      if mistake.is_like_a_period() { fail Problem { message: mistake.message() } }
      continue
    }

    backdrop = read_name(words[count..].join(" "), "a backdrop for {period.text()}")
    return Block { period, backdrop }
  }

  fail Problem { message: "\"{typed.trim()}\" isn't a block such as 9-12:30 Grey." }
}

// Whether any run of words is written like a period, even an unclear or backwards one.
fn has_period(name: Str) -> Bool {
  words = unicode.words(name)
  for start in 0..words.size {
    for end in start + 1..=min(words.size, start + max_period_words) {
      if times.is_like_a_period(words[start..end].join(" ")) { return true }
    }
  }

  false
}

const max_period_words = 5  // As in "9 am to 12 pm".

pub data PersonForm {
  name: Text = "",
  // A position in the list that `backdrops` returns.
  backdrop: Size = 0,
  free: Text = "",
  // The backdrop that a waiting person asked for, if the day no longer has it.
  withdrawn_backdrop: Name? = none,
}

pub fn PersonForm.of(request: Request, layout: Layout) -> PersonForm {
  offered = layout.backdrops()
  form = PersonForm { name: request.name, free: times.list_periods(request.free) }
  if offered.find(request.backdrop) is some(backdrop) { return PersonForm { ..form, backdrop } }
  PersonForm { ..form, backdrop: offered.size, withdrawn_backdrop: request.backdrop }
}

// Returns the backdrops that the form has to choose from.
pub fn PersonForm.backdrops(self, layout: Layout) -> List<Name> {
  if @withdrawn_backdrop is some(withdrawn) {
    layout.backdrops() + [withdrawn]
  } else {
    layout.backdrops()
  }
}

pub fn PersonForm.request(self, layout: Layout) -> Request {
  name = read_name(@name, "a name")
  free = times.parse_periods(without_marks(@free)) catch mistake {
    fail Problem { message: mistake.message() }
  }

  if free.is_empty() {
    fail Problem { message: "Enter when {name} is free, or \"all day\"." }
  }

  Request { name, backdrop: @backdrops(layout)[@backdrop], free }
}

fn read_name(typed: Str, wanted: Str) -> Name {
  Name.of(read_line(typed)) else fail Problem { message: "Enter {wanted}." }
}

fn read_line(typed: Str) -> Line {
  Line.of(unicode.words(without_marks(typed)).join(" "))
    else fail Problem { message: "Take out the control characters." }
}

// Drops the invisible marks that set the direction of text, which often come with a paste.
fn without_marks(typed: Str) -> Text { unicode.split_where(typed, is_direction_mark).join("") }

fn is_direction_mark(char: Char) -> Bool {
  Int(char) is 0x061c | 0x200e | 0x200f | 0x202a..=0x202e | 0x2066..=0x2069
}
