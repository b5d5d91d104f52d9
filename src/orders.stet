// What the keeper has ordered: the sweepers' rounds, and where the bins stand.
import ./hours { Span }
import ./square { Patch }
import ./sweepers { Crew, Sweeper }

pub type Order =
  | round(Sweeper, Span, List<Patch>)
  | rest(Sweeper, Span)
  | place_bin(Patch)
  | remove_bin(Patch)

pub type Orders {
  pub readonly crew: Crew = Crew.new(),
  pub readonly bins: List<Patch> = [],  // oldest first, which decides between two that are as near
}

pub fn Orders.new() -> Orders { Orders {} }

// A patch holds one bin, so hiring a second does nothing.
pub fn Orders.add(edit self, order: Order) {
  match order {
    :round(sweeper, span, stops) => @crew.rota(sweeper).assign(span, stops)
    :rest(sweeper, span) => @crew.rota(sweeper).assign(span, [])
    :place_bin(patch) => @bins.push_unique(patch)
    :remove_bin(patch) => @bins.retain(bin => bin != patch)
  }
}

// Whether both have bins on the same patches, whichever was hired first.
pub fn Orders.has_bins_of(self, other: Orders) -> Bool { @bins.sorted() == other.bins.sorted() }
