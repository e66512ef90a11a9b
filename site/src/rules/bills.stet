// A bill is what one form saves: a person's own cost, or a share for each adult who lives here.
import ./costs { Cost }

pub type Bill { pub readonly id: Int, pub readonly parts: List<Cost> }
  claim costs.have_distinct_ids(@parts)
  claim every part in @parts { part.bill_id() == @id }

pub fn paid_alone(cost: Cost) -> Bill { Bill { id: cost.bill_id(), parts: [cost] } }

// The parts of a bill that are among these costs.
pub fn find(entered: [Cost], id: Int) -> Bill {
  proved require costs.have_distinct_ids(entered)
  claim result.id == id and result.parts == parts_of(entered, id)

  Bill { id, parts: entered.filter(cost => cost.bill_id() == id) }
}

pub spec fn parts_of(entered: [Cost], bill_id: Int) -> [Cost] {
  entered.filter(cost => cost.bill_id() == bill_id)
}

pub spec fn other_costs(entered: [Cost], bill_id: Int) -> [Cost] {
  entered.filter(cost => cost.bill_id() != bill_id)
}
