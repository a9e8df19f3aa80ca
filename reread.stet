// Chooses the ranges that are most worth reading again, when no candidate has passed.

import ./reading { Span }
import ./vote { Dispute, Panel }

// A run of bytes that are equally in doubt. `margin` is the weight behind the weakest of the bits
// that may be wrong in each. `is_disputed` is false if the only worry is that the copies agree on
// a wrong value.
pub data Reread { span: Span, margin: Size, is_disputed: Bool }

// For a search that was cut short: the disputed bytes, and any others whose vote was as narrow as
// one of the disputes. Without those, an error in a part that only one copy could read would never
// be pointed out, however often the disputed bytes were reread.
pub fn after_out_of_budget(panel: Panel, disputes: [Dispute]) -> List<Reread> {
  widest = disputes.max_by(dispute => dispute.margin) else return []
  var rereads = List<Reread>()
  for at in 0..panel.size {
    margin = panel.narrowest_margin(at, 0xff) else panic("a byte has bits")
    if margin <= widest.margin {
      add_byte(edit rereads, at, margin, panel.disputed_bits(at) != 0)
    }
  }

  weakest_first(rereads)
}

// For a search that tried everything. The disputed bits can't be to blame, so this ranks the bytes
// by the bits that the copies agreed on.
pub fn after_exhausted(panel: Panel) -> List<Reread> {
  var rereads = List<Reread>()
  for at in 0..panel.size {
    margin = panel.narrowest_margin(at, ~panel.disputed_bits(at)) else continue
    add_byte(edit rereads, at, margin, false)
  }

  weakest_first(rereads)
}

// Extends the last range if this byte follows it and is equally in doubt, or else starts a new one.
fn add_byte(edit rereads: List<Reread>, at: Size, margin: Size, is_disputed: Bool) {
  if edit rereads.last() is some(last)
      and (last.span.end, last.margin, last.is_disputed) == (at, margin, is_disputed) {
    last.span.end += 1
  } else {
    rereads.push(Reread { span: Span { start: at, end: at + 1 }, margin, is_disputed })
  }
}

fn weakest_first(take rereads: List<Reread>) -> List<Reread> {
  rereads.sort_by(reread => (reread.margin, not reread.is_disputed))
  rereads
}
