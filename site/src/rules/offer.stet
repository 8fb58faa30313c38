// A suggested table with its promise, and whether a press still gets what was shown.
import ./floor { Floor }
import ./piece { HoldingTable }
import ./plan { ShiftMinutes }
import ./remedy { Remedy, remedy_for }
import ./spread { Direction }
import ./stoppage { Stoppage }

// `gain` is none if the line has no figures.
pub data Offer { remedy: Remedy, gain: Int? }

pub fn offer_for(
  stoppage: Stoppage,
  direction: Direction,
  floor: Floor,
  minutes: ShiftMinutes,
) -> Offer? {
  nearest = try stoppage.spread(direction).arrivals.first()
  remedy = try remedy_for(nearest.route, direction, stoppage.seconds, stoppage.bottle, floor)
  Offer { remedy, gain: remedy.gain(stoppage.machine.id, floor, stoppage.bottle, minutes) }
}

// The table to put in for an offer that was shown, or none if it no longer stands. Its piece may
// have moved along with the line meanwhile, so the table is the one that's on offer now.
pub fn Offer.renewed(
  self,
  stoppage: Stoppage,
  direction: Direction,
  floor: Floor,
  minutes: ShiftMinutes,
) -> Remedy? {
  // The harm would be a table that nobody chose, or one that doesn't gain what it promised.
  claim if result is some(remedy) {
    (put_in, chosen) = (remedy.piece(), @remedy.piece())
    put_in.id == chosen.id
      and put_in.shape == chosen.shape
      and put_in.lane_width == chosen.lane_width
      and remedy.gain(stoppage.machine.id, floor, stoppage.bottle, minutes) == @gain
  }

  claim if result is some(remedy) {
    offer_for(stoppage, direction, floor, minutes)?.remedy == remedy
  }

  claim if offer_for(stoppage, direction, floor, minutes) == self { result == @remedy }

  current = try offer_for(stoppage, direction, floor, minutes)
  if current.terms() == @terms() { current.remedy } else { none }
}

fn Offer.terms(self) -> (Int, Int, HoldingTable, Int?) {
  (@remedy.original.id, @remedy.original.lane_width, @remedy.holding, @gain)
}
