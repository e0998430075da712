// Counts what a repair did.
import ./paragraphs/pieces { Piece }
import ./repair { Repair }

pub data Tally {
  removed: Int,
  notes: Int,
  dropped_hyphens: Int,
  kept_hyphens: Int,
  joins: Int,
  headings: Int,
  paragraphs: Int,
  items: Int,
}

pub fn tally_of(repair: Repair) -> Tally {
  headings = repair.body.count(piece => piece.role.opens_heading())
  items = repair.body.count(piece => piece.opens_item())
  Tally {
    removed: repair.removed.size,
    notes: repair.notes.count(piece => piece.ending.is_break),
    dropped_hyphens: count(repair, piece => piece.hyphen?.is_yes == false),
    kept_hyphens: count(repair, piece => piece.hyphen?.is_yes == true),
    joins: count(repair, piece => not piece.ending.is_break),
    headings,
    paragraphs: repair.body.count(piece => piece.ending.is_break) - headings - items,
    items,
  }
}

fn count(repair: Repair, is_counted: fn(Piece) -> Bool) -> Int {
  repair.body.count(is_counted) + repair.notes.count(is_counted)
}
