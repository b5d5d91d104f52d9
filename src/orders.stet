// What the keeper has ordered, for every day and for today: the sweepers' rounds, and where the
// bins stand.
import ./hours { Span }
import ./square { Patch }
import ./sweepers { Crew, Sweeper }

pub type Order =
  | round(Sweeper, Span, List<Patch>)
  | rest(Sweeper, Span)
  | place_bin(Patch)
  | remove_bin(Patch)

pub type Orders { pub readonly crew: Crew = Crew.new(), pub readonly bins: List<Patch> = [] }
  // The bins are in reading order, as `plan` lists them, so how they came there leaves no trace.
  claim every later in 1..@bins.size { @bins[later - 1] < @bins[later] }

pub fn Orders.new() -> Orders { Orders {} }

// Whether this sweeper has been given these stops for these hours, and all else is as it was.
spec fn Orders.is_reassigned(
  self,
  before: Orders,
  who: Sweeper,
  span: Span,
  stops: [Patch],
) -> Bool {
  @bins == before.bins and every sweeper: Sweeper {
    if sweeper == who {
      @crew.rota(sweeper).is_reassigned(before.crew.rota(sweeper), span, stops)
    } else {
      @crew.rota(sweeper) == before.crew.rota(sweeper)
    }
  }
}

// Whether these are just what `before` becomes with this order.
pub spec fn Orders.is_after(self, before: Orders, order: Order) -> Bool {
  match order {
    :round(sweeper, span, stops) => @is_reassigned(before, sweeper, span, stops)
    :rest(sweeper, span) => @is_reassigned(before, sweeper, span, [])
    :place_bin(patch) => @crew == before.crew
      and if before.bins.has(patch) {
        @bins == before.bins
      } else {
        every other: Patch {
          @bins.has(other) == (before.bins.has(other) or other == patch)
        }
      }
    :remove_bin(patch) => @crew == before.crew and @bins == before.bins.filter(bin => bin != patch)
  }
}

// Whether this order is about a bin, and these already have it that way.
pub spec fn Orders.is_as_asked(self, order: Order) -> Bool {
  (order is :place_bin(patch) and @bins.has(patch))
    or (order is :remove_bin(patch) and not @bins.has(patch))
}

// A patch holds one bin, so hiring a second does nothing.
pub fn Orders.add(edit self, order: Order) {
  claim @is_after(old self, order)

  match order {
    :round(sweeper, span, stops) => @crew.assign(sweeper, span, stops)
    :rest(sweeper, span) => @crew.assign(sweeper, span, [])
    :place_bin(patch) => if not @bins.has(patch) {
      @bins.insert(@bins.partition_point(bin => bin < patch), patch)
    }
    :remove_bin(patch) => @bins.retain(bin => bin != patch)
  }
}

// Which days an order is for.
pub type Term = from_now_on | today_only

// The standing orders, and today's.
pub type Plan {
  pub readonly standing: Orders,
  exception: Orders? = none,  // all of today's orders, while they differ
}
  // A day that's as usual has just one shape, which is none.
  claim @exception != @standing

pub fn Plan.new(take standing: Orders) -> Plan { Plan { standing } }

// The orders that `go` will charge for and play.
pub fn Plan.today(self) -> read Orders { @exception else @standing }

pub fn Plan.is_today_different(self) -> Bool {
  claim result == (@today() != @standing)

  @exception is not none
}

pub fn Plan.clear_today(edit self) { @exception = none }

// Whether the order has done the same to today's orders for either term, and has changed the
// standing orders only if it's for good.
pub spec fn Plan.is_after(self, before: Plan, order: Order, term: Term) -> Bool {
  @today().is_after(before.today(), order) and match term {
    :from_now_on => @standing.is_after(before.standing, order)
    :today_only => @standing == before.standing
  }
}

// Whether this order is about a bin, and each day that it's for already has it that way.
pub spec fn Plan.is_as_asked(self, order: Order, term: Term) -> Bool {
  @today().is_as_asked(order) and (term == :today_only or @standing.is_as_asked(order))
}

pub fn Plan.add(edit self, order: Order, term: Term) {
  claim @is_after(old self, order, term)

  if term == :today_only and @exception is none { @exception = @standing }
  if term == :from_now_on { @standing.add(order) }
  if edit @exception is some(today) { today.add(order) }
  if @exception == @standing { @exception = none }
}
