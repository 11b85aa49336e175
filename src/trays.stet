// A tray, and what may go in one.
import ./pieces { Count, Envelope, Extent, envelope_for }

// `household` is a position in the job's households, which are in postal order.
pub data Slot { household: Size, extent: Extent }

pub type Tray {
  pub readonly envelope: Envelope,
  pub readonly limit: Count,
  pub readonly slots: List<Slot> = [],
  pub readonly sheets: Size = 0,
  pub readonly is_mailed: Bool = false,
}
  claim @slots.sum(slot => slot.extent.sheets) == @sheets <= @limit
  claim every slot in @slots { envelope_for(slot.extent.sheets) == @envelope }
  claim every later in 0..@slots.size {
    every earlier in 0..later { @slots[earlier].household < @slots[later].household }
  }

// The number that printers and people know a tray by, given its position in the job.
pub fn number(position: Size) -> Int { position + 1 }

pub fn position(number: Int) -> Size { number - 1 }

pub fn Tray.new(envelope: Envelope, limit: Count) -> Tray { Tray { envelope, limit } }

pub fn Tray.accepts(self, slot: Slot) -> Bool {
  not @is_mailed
    and envelope_for(slot.extent.sheets) == @envelope
    and slot.extent.sheets <= @limit - @sheets
    and (if @slots.last() is some(last) { last.household < slot.household } else { true })
}

pub fn Tray.add(edit self, slot: Slot) {
  require @accepts(slot)
  claim @slots == old @slots + [slot]

  @slots.push(slot)
  @sheets += slot.extent.sheets
}

pub fn Tray.take_out(edit self, household: Size) {
  @slots.retain(slot => slot.household != household)
  @sheets = @slots.sum(slot => slot.extent.sheets)
}

pub fn Tray.take_all(edit self) -> List<Slot> {
  @sheets = 0
  replace(edit @slots, [])
}

pub fn Tray.mail(edit self) { @is_mailed = true }
