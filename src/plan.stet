// Everything that the home seeker has entered.
import ./calendar { Day, Days, Length }
import ./rent { Rent }

// `stay` has the days that she'll live in the new home.
pub data Plan { stay: Days, offers: List<Offer> }

pub data Offer {
  name: Text,
  rent: Rent,
  starts: Day,  // Rent runs from this day, which may be before she moves in.
  minimum_term: Length,
}

// Returns the days that she has to pay for, whether or not she lives there.
pub fn Offer.tenancy(self, stay: Days) -> Days {
  claim result.from == @starts
  claim result.until >= stay.until and result.until >= @minimum_term.after(@starts)
  claim if @rent.final_period is :prorated {
    result.until == stay.until or result.until == @minimum_term.after(@starts)
  }

  Days { from: @starts, until: @rent.stops(max(stay.until, @minimum_term.after(@starts))) }
}
