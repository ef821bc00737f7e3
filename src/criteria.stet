// The checklist's items as they're saved.
import unicode

pub type ItemTitle = Text
  where not unicode.trim(it).is_empty() and it.char_count() <= 40,
    "Enter a title of up to 40 characters."

pub type ItemHint = Text where it.char_count() <= 200, "Keep this to 200 characters."

pub data Criterion { id: Int, title: ItemTitle, hint: ItemHint }

// For sorting in the checklist's order. An item that has been removed comes last.
pub fn place_of(checklist: [Criterion], item_id: Int) -> Int {
  checklist.find_where(item => item.id == item_id) else checklist.size
}

// The five S's, which a factory starts with.
pub const five_s: List<Criterion> = [
  Criterion {
    id: 1,
    title: "Sort (seiri)",
    hint: "Only what the work needs is here. Nothing broken or unused is lying about.",
  },
  Criterion {
    id: 2,
    title: "Set in order (seiton)",
    hint: "Everything has a marked place, and is in it. Walkways and exits are clear.",
  },
  Criterion {
    id: 3,
    title: "Shine (seiso)",
    hint: "Floors, benches and machines are clean, with no oil, chips or dust.",
  },
  Criterion {
    id: 4,
    title: "Standardize (seiketsu)",
    hint: "Labels, lines and rosters are up to date, and show a visitor what's normal.",
  },
  Criterion {
    id: 5,
    title: "Sustain (shitsuke)",
    hint: "People keep to the rules unprompted, and last month's findings have been put right.",
  },
]
