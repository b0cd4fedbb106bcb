// Picks a few choices that between them meet a list of needs. Finding the very fewest is NP-hard,
// so this takes the choice that helps the most needs each time, and then drops what's spare.

// A need is met once `count` of its options, which are all different, have been chosen.
pub data Need { count: Size, options: List<Size> } where count <= options.size

data Offer { choice: Size, gain: Int }

// A tie goes to the lower choice.
fn is_better(a: Offer, b: Offer) -> Bool { (-a.gain, a.choice) < (-b.gain, b.choice) }

// The options are numbers below `choice_count`. Returns the chosen ones, in order.
pub fn choose(needs: [Need], choice_count: Size) -> List<Size> {
  var helped_by = List.filled(choice_count, List<Size>())
  for at, need in needs {
    for choice in need.options { helped_by[choice].push(at) }
  }

  var offers = Heap<Offer>()
  for choice, helped in helped_by {
    if not helped.is_empty() { offers.push(Offer { choice, gain: helped.size }, is_better) }
  }

  // Gains only fall, so an offer that's still right when it comes to the front is the best.
  var lacking: List<Int> = needs.map(need => need.count), picked = List<Size>()
  while offers.pop(is_better) is some(offer) {
    gain = helped_by[offer.choice].count(at => lacking[at] > 0)
    if gain == offer.gain {
      picked.push(offer.choice)
      for at in helped_by[offer.choice] { lacking[at] -= 1 }
    } else if gain > 0 {
      offers.push(Offer { ..offer, gain }, is_better)
    }
  }

  var kept = List<Size>()
  for choice in picked.reversed() {
    if helped_by[choice].all(at => lacking[at] < 0) {
      for at in helped_by[choice] { lacking[at] += 1 }
    } else {
      kept.push(choice)
    }
  }

  kept.sorted()
}
