// What a search finds.
import ./motion_graph { Spot }
import ./sequence { Range }

// The cheapest way to have played the routine as far as this recording of a repetition. It comes
// from the arrival numbered `previous` for the repetition before, by way of `hops`.
pub data Arrival { recording: Range, cost: Int = 0, previous: Size = 0, hops: List<Hop> = [] }

// A blend, from the frame where it begins to the frame that's played once it's over.
pub data Hop { from: Spot, landing: Spot }
