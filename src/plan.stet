// Everything that the home seeker has entered.
import ./calendar { Day, Days }
import ./rent { Rent }

// `stay` has the days that she'll live in the new home.
pub data Plan { stay: Days, offers: List<Offer> }

pub data Offer {
  name: Text,
  rent: Rent,
  starts: Day,  // Rent runs from this day, which may be before she moves in.
}
