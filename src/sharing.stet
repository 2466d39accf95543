// Decides whether offers could meet some needs if each offer could be split. It's a maximum flow.

// An amount that can go to any of these needs, by their positions.
pub data Offer { amount: Int, takers: List<Size> }

pub fn can_meet(offers: [Offer], needs: [Int]) -> Bool {
  Flow.of(offers, needs).unmet.all(amount => amount == 0)
}

// Returns how much of each offer is used, if each gives all that it can before the next one does.
pub fn used(offers: [Offer], needs: [Int]) -> List<Int> {
  flow = Flow.of(offers, needs)
  List.filled_by(offers.size, at => flow.given.sum(to_need => to_need[at]))
}

fn Flow.of(offers: [Offer], needs: [Int]) -> Flow {
  var flow = Flow { unmet: copy needs, given: List.filled(needs.size, List.filled(offers.size, 0)) }
  for at, offer in offers {
    var left = offer.amount
    while left > 0 {
      var visited = List.filled(needs.size, false)
      sent = flow.send(offers, at, left, edit visited)
      if sent == 0 { break }
      left -= sent
    }
  }

  flow
}

// `given[need][offer]` is how much of that need the offer meets.
type Flow { unmet: List<Int>, given: List<List<Int>> }

// Sends up to `most` from an offer, and returns how much that was. If all of its takers are served,
// it takes over from another offer that can go elsewhere.
fn Flow.send(edit self, offers: [Offer], from: Size, most: Int, edit visited: List<Bool>) -> Int {
  takers = offers[from].takers
  if takers.first_where(taker => @unmet[taker] > 0) is some(taker) {
    sent = min(most, @unmet[taker])
    @unmet[taker] -= sent
    @given[taker][from] += sent
    return sent
  }

  for taker in takers {
    if visited[taker] { continue }
    visited[taker] = true
    for other in 0..offers.size {
      if other == from or @given[taker][other] == 0 { continue }
      sent = @send(offers, other, min(most, @given[taker][other]), edit visited)
      if sent == 0 { continue }
      @given[taker][other] -= sent
      @given[taker][from] += sent
      return sent
    }
  }

  0
}

type Amount = Int where 0 <= it <= 6

// By Hall's theorem, needs can be met just if no group of them needs more than its offers bring.
test "agrees with trying every group of needs" (
  drawn: List<(Amount, [Bool; 4])>,
  needs: [Amount; 4],
) {
  offers = drawn.map(((amount, may_take)) => {
    Offer { amount, takers: List.filled_by(4, at => Size(at)).filter(at => may_take[at]) }
  })

  var is_enough = true
  for group in 0..16 {
    members = List.filled_by(4, at => Size(at)).filter(at => (group >> at) & 1 == 1)
    brought = offers.filter(offer => offer.takers.any(taker => members.has(taker)))
    if brought.sum(offer => offer.amount) < members.sum(at => Int(needs[at])) { is_enough = false }
  }

  expect can_meet(offers, needs.map(need => Int(need))) == is_enough
}
