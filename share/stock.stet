// A log's stock: its planks, each of which is on offer, sold or gone.
import ./lumber { LogDetails, Plank }

// The buyer reports a plank gone as they cancel its order.
pub type Status = on_offer | sold(top_id: Text) | gone

// A plank and its status, which is sent in the two fields that it's saved in.
pub data ListedPlank { plank: Plank, sold_for: Text?, is_gone: Bool }

pub fn ListedPlank.new(plank: Plank, status: Status) -> ListedPlank {
  match status {
    :on_offer => ListedPlank { plank, sold_for: none, is_gone: false }
    :sold(top_id) => ListedPlank { plank, sold_for: top_id, is_gone: false }
    :gone => ListedPlank { plank, sold_for: none, is_gone: true }
  }
}

pub fn ListedPlank.status(self) -> Status {
  if @sold_for is some(top_id) { return :sold(top_id) }
  if @is_gone { :gone } else { :on_offer }
}

pub data SoldPlank { plank: Plank, top_id: Text }

// Its planks are grouped by status, since sets are only made from those on offer.
pub data ListedLog {
  key id: Text,
  sawyer: Text,
  details: LogDetails,
  is_off_board: Bool,  // because its sawyer isn't selling, which leaves `on_offer` empty
  on_offer: List<Plank>,
  sold: List<SoldPlank>,
  gone: List<Plank>,
}

// Gives one group after another, each in the order of its numbers.
pub fn ListedLog.planks(self) -> List<ListedPlank> {
  @on_offer.map(plank => ListedPlank(plank, :on_offer))
    + @sold.map(it => ListedPlank(it.plank, :sold(it.top_id)))
    + @gone.map(plank => ListedPlank(plank, :gone))
}

// These are the planks that its sawyer may still change.
pub fn ListedLog.unsold(self) -> List<Plank> { @on_offer + @gone }
