// What has become of each household. It changes only by events, which are what the journal saves.
import ./households { Household }
import ./pieces { Count, Envelope, Extent }
import ./trays { Slot, Tray }

// `tray` is a position in the ledger's trays.
pub data Placement { tray: Size, extent: Extent }

// A piece is uncertain from just before it's sent, so a crash needs no recovery step.
pub type Fate =
  | withheld(reason: Text, rendered: Extent?)
  | uncertain(Placement, sheets_reported: Size)
  | confirmed(Placement)

pub fn Fate.placement(self) -> Placement? {
  match self {
    :withheld(_, _) => none
    :uncertain(placement, _) | :confirmed(placement) => placement
  }
}

pub type Event =
  | tray_started(Envelope, limit: Count)
  | changed(household: Size, Change)
  | scrapped(tray: Size)
  | pulled(household: Size, Reason)
  | released(household: Size)
  | mailed(tray: Size)

pub type Change =
  | withheld(reason: Text, rendered: Extent?)
  | sent(Placement)
  | sheets_reported(Size)
  | confirmed
  | settled(Finding)

// What a person says of a piece. Only an uncertain one can be found.
pub type Finding = found | destroyed

// Why a household was pulled. It goes on a line of a ticket.
pub type Reason = Text where not it.is_empty() and not it.has_controls()

pub proof fn reason_is_one_line(reason: Reason) { claim not reason.has('\n') }

// The event can't follow the earlier ones.
pub data Impossible {}

pub type Ledger {
  pub readonly households: List<Household>,
  pub readonly fates: List<Fate>,
  // Each household's reason, if its mail is stopped.
  pub readonly pulls: List<Reason?>,
  pub readonly trays: List<Tray> = [],
  // Pieces that were sent and then destroyed, whose paper is no longer in any tray.
  pub readonly destroyed: List<Extent> = [],
}
  claim @fates.size == @households.size and @pulls.size == @households.size

  // The trays hold exactly the pieces that were sent, each in the one tray that its fate names.
  claim every household, fate in @fates {
    if fate.placement() is some(placed) {
      placed.tray < @trays.size
        and @trays[placed.tray].slots.has(Slot { household, extent: placed.extent })
    }
  }
  claim every at, tray in @trays {
    every slot in tray.slots {
      slot.household < @fates.size
        and @fates[slot.household].placement() == Placement { tray: at, extent: slot.extent }
    }
  }

  // A mailed tray has pieces, all confirmed and none pulled.
  claim every tray in @trays {
    if tray.is_mailed { not tray.slots.is_empty() }
  }
  claim every household, fate in @fates {
    if fate.placement() is some(placed) and @trays[placed.tray].is_mailed {
      fate is :confirmed(_) and @pulls[household] is none
    }
  }

pub fn Ledger.new(take households: List<Household>) -> Ledger {
  fates = List.filled(households.size, Fate.withheld("not rendered yet", none))
  pulls = List<Reason?>.filled(households.size, none)
  Ledger { households, fates, pulls }
}

pub fn Ledger.is_pulled(self, household: Size) -> Bool { @pulls[household] is not none }

// The position of the tray that the household's piece left in, if it has left.
pub fn Ledger.mailed_in(self, household: Size) -> Size? {
  placed = try @fates[household].placement()
  if @trays[placed.tray].is_mailed { placed.tray } else { none }
}

// How many of a tray's pieces keep it from being mailed. A piece may count as both.
pub data Hold { uncertain: Size, pulled: Size }

// Returns none if the tray isn't held.
pub fn Ledger.hold_on(self, tray: Size) -> Hold? {
  slots = @trays[tray].slots
  uncertain = slots.count(slot => @fates[slot.household] is :uncertain(_, _))
  pulled = slots.count(slot => @is_pulled(slot.household))
  if uncertain == 0 and pulled == 0 { none } else { Hold { uncertain, pulled } }
}

// The tray has pieces, all confirmed and none pulled.
pub spec fn Ledger.is_ready(self, at: Size) -> Bool {
  tray = @trays.get(at) else return false
  not tray.slots.is_empty() and every slot in tray.slots {
    @fates[slot.household] is :confirmed(_) and @pulls[slot.household] is none
  }
}

fn destroyed_fate(extent: Extent) -> Fate { :withheld("destroyed", extent) }

fn next_fate(fate: Fate, change: Change) -> Fate? {
  match (fate, change) {
    (:withheld(_, _), :withheld(reason, rendered)) => :withheld(reason, rendered)
    (:withheld(_, _), :sent(placement)) => :uncertain(placement, 0)
    (:uncertain(placement, earlier), :sheets_reported(sheets))
      if earlier < sheets <= placement.extent.sheets => :uncertain(placement, sheets)
    (:uncertain(placement, _), :confirmed | :settled(:found)) => :confirmed(placement)
    (:uncertain(placement, _) | :confirmed(placement), :settled(:destroyed)) =>
      destroyed_fate(placement.extent)
    else => none
  }
}

pub fn Ledger.apply(edit self, event: Event) {
  claim if fails { identical(self, old self) }
  claim @households == old @households

  // Only a withheld household can be sent, and it's withheld again only if a person says that its
  // piece or its tray was destroyed.
  claim if succeeds and event is :changed(household, :sent(_)) {
    (old @fates)[household] is :withheld(_, _) and @fates[household] is :uncertain(_, _)
  }

  claim every household, was in old @fates {
    if @fates[household] is :withheld(_, _) and was is not :withheld(_, _) {
      event == :changed(household, :settled(:destroyed))
        or (event is :scrapped(tray) and was.placement()?.tray == tray)
    }
  }

  // A household is confirmed only by its printer or a person, after it was sent. It stays so until
  // its piece is destroyed.
  claim every household, was in old @fates {
    if was is :confirmed(_) {
      @fates[household] == was or @fates[household] is :withheld(_, _)
    } else if @fates[household] is :confirmed(_) {
      was is :uncertain(_, _)
        and event is :changed(named, :confirmed | :settled(:found))
        and named == household
    } else {
      true
    }
  }

  // A pulled household isn't sent.
  claim if succeeds and event is :changed(household, :sent(_)) { (old @pulls)[household] is none }

  // A pull lasts until that household is pulled again or released, and changes no status.
  claim if succeeds {
    every household, was in old @pulls {
      @pulls[household] == match event {
        :pulled(named, reason) if named == household => some(reason)
        :released(named) if named == household => none
        else => was
      }
    }
  }

  claim if event is :pulled(_, _) | :released(_) { @fates == old @fates and @trays == old @trays }

  // A tray keeps its position, and so its number, even once it's empty.
  claim @trays.size == (old @trays).size + if event is :tray_started(_, _) { 1 } else { 0 }

  // A scrapped tray loses all of its pieces, and each counts as destroyed.
  claim if succeeds and event is :scrapped(tray) {
    @trays[tray].slots.is_empty()
      and @destroyed == old @destroyed + (old @trays)[tray].slots.map(slot => slot.extent)
  }

  // A tray can be mailed just if it's ready, and only by an event that names it.
  claim if event is :mailed(tray) {
    succeeds == (old self).is_ready(tray) and (fails or @trays[tray].is_mailed)
  }

  claim every at, was in old @trays {
    if @trays[at].is_mailed and not was.is_mailed { event == :mailed(at) }
  }

  // What has left never changes, so none of it can come back to the reprint list.
  claim every at, was in old @trays {
    if was.is_mailed { @trays[at] == was }
  }

  claim every household, was in old @fates {
    if was.placement() is some(placed) and (old @trays)[placed.tray].is_mailed {
      @fates[household] == was
    }
  }

  match event {
    :tray_started(envelope, limit) => @trays.push(Tray.new(envelope, limit))
    :changed(household, change) => @change_fate(household, change)
    :scrapped(tray) => @scrap(tray)
    :pulled(household, reason) => {
      if household >= @pulls.size or @mailed_in(household) is not none { fail Impossible {} }
      @pulls[household] = reason
    }
    :released(household) => {
      if household >= @pulls.size or not @is_pulled(household) { fail Impossible {} }
      @pulls[household] = none
    }
    :mailed(tray) => {
      if tray >= @trays.size or @trays[tray].slots.is_empty() or @hold_on(tray) is not none {
        fail Impossible {}
      }

      @trays[tray].mail()
    }
  }
}

fn Ledger.change_fate(edit self, household: Size, change: Change) {
  fate = @fates.get(household) else fail Impossible {}
  if @mailed_in(household) is not none { fail Impossible {} }
  next = next_fate(fate, change) else fail Impossible {}
  if change is :sent(placement) {
    if @is_pulled(household) { fail Impossible {} }
    slot = Slot { household, extent: placement.extent }
    edit tray = @trays.get(placement.tray) else fail Impossible {}
    if not tray.accepts(slot) { fail Impossible {} }
    tray.add(slot)
  }

  if change is :settled(:destroyed) and fate.placement() is some(placement) {
    @trays[placement.tray].take_out(household)
    @destroyed.push(placement.extent)
  }

  @fates[household] = next
}

fn Ledger.scrap(edit self, at: Size) {
  edit tray = @trays.get(at) else fail Impossible {}
  if tray.is_mailed { fail Impossible {} }
  slots = tray.take_all()
  for slot in slots {
    @fates[slot.household] = destroyed_fate(slot.extent)
    @destroyed.push(slot.extent)
  }
}

// The ledger that these events lead to, or none if one of them is refused.
pub spec fn Ledger.after(self, events: [Event]) -> Ledger? {
  claim if result is some(ledger) { ledger.households == @households }

  last = events.last() else return self
  applied(try @after(events[..events.size - 1]), last)
}

// `apply`, in the form that a claim can call.
pub fn applied(ledger: Ledger, event: Event) -> Ledger? {
  var next = copy ledger
  next.apply(event) catch _ { return none }
  next
}

// The households that aren't pulled and of which nothing is on paper, in postal order.
pub fn Ledger.reprint_list(self) -> List<Size> {
  claim result
    == range_list(0, @fates.size).filter(at => @fates[at] is :withheld(_, _) and @pulls[at] is none)

  var list = List<Size>()
  for household, fate in @fates {
    if fate is :withheld(_, _) and not @is_pulled(household) { list.push(household) }
  }

  list
}
