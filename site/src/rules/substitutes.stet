// Shares out spare seedlings among the species that are short and will accept them.
import graph { Network }
import ./species { Species }

// How a species stands against its target, when one of the rains begins.
pub data Balance { species: Species, ready: Int }

pub fn Balance.short(self) -> Int {
  claim if @ready < @species.target { @ready + result == @species.target } else { result == 0 }

  max(0, @species.target - @ready)
}

pub fn Balance.spare(self) -> Int {
  claim if @ready > @species.target { @ready - result == @species.target } else { result == 0 }

  max(0, @ready - @species.target)
}

// `giver` and `taker` are positions in the list of balances.
pub data Transfer { giver: Size, taker: Size, seedlings: Int }

pub fn given(transfers: [Transfer], giver: Size) -> Int {
  claim result == all_given(transfers, giver)

  transfers.sum(it => if it.giver == giver { it.seedlings } else { 0 })
}

pub fn taken(transfers: [Transfer], taker: Size) -> Int {
  claim result == all_taken(transfers, taker)

  transfers.sum(it => if it.taker == taker { it.seedlings } else { 0 })
}

pub spec fn all_given(transfers: [Transfer], giver: Int) -> Int {
  transfers.sum(it => if it.giver == giver { it.seedlings } else { 0 })
}

pub spec fn all_taken(transfers: [Transfer], taker: Int) -> Int {
  transfers.sum(it => if it.taker == taker { it.seedlings } else { 0 })
}

pub fn share_out(balances: [Balance]) -> List<Transfer> {
  // A species only stands in where the manager has said that it may.
  claim every it in result {
    it.giver < balances.size
      and it.taker < balances.size
      and it.seedlings > 0
      and balances[it.taker].species.substitutes.has(balances[it.giver].species.id)
  }

  // No seedling is promised twice, or taken from its own target, and no target is overfilled.
  claim every i, balance in balances {
    all_given(result, i) <= max(0, balance.ready - balance.species.target)
  }

  claim every i, balance in balances {
    all_taken(result, i) <= max(0, balance.species.target - balance.ready)
  }

  var transfers = List<Transfer>()
  for offer in best_offers(balances) {
    (giver, taker) = (balances[offer.giver], balances[offer.taker])
    still_spare = giver.spare() - given(transfers, offer.giver)
    still_short = taker.short() - taken(transfers, offer.taker)
    seedlings = min(offer.seedlings, min(still_spare, still_short))
    if seedlings > 0 and taker.species.substitutes.has(giver.species.id) {
      transfers.push(Transfer { ..offer, seedlings })
    }
  }

  transfers
}

// Serving the species in turn could give away the only substitute that a later one accepts, so this
// finds the largest flow from those with seedlings to spare to those that are short.
fn best_offers(balances: [Balance]) -> List<Transfer> {
  (source, sink) = (balances.size, balances.size + 1)
  var edges = List<Transfer>()
  for at, balance in balances {
    edges.push(Transfer { giver: source, taker: at, seedlings: balance.spare() })
    edges.push(Transfer { giver: at, taker: sink, seedlings: balance.short() })
    for giver, other in balances {
      if not balance.species.substitutes.has(other.species.id) { continue }
      edges.push(Transfer { giver, taker: at, seedlings: min(other.spare(), balance.short()) })
    }
  }

  network = Network.from_edges(sink + 1, edges.map(edge => (Int(edge.giver), Int(edge.taker))))
    else panic("every edge joins two nodes")
  capacities = edges.map(edge => u32.of(edge.seedlings) else u32.max_value())
  for i, flow in network.max_flow(source, sink, capacities).edge_flows { edges[i].seedlings = flow }

  edges.filter(edge => edge.giver != source and edge.taker != sink)
}
