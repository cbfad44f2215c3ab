// Which comes first in a tick, a slip or a tear. rules/grips.stet says when each is due.
import ../rules/grips { is_snagged, must_manta_go_first }
import ./clinging { Clinging, numb_ticks }
import ./event { Event }
import ./reef { Reef }

// Loses whichever grips their strains call for. A slip comes first, so that a snag tears nothing.
// One that had to wait for a tear on the manta follows it.
pub fn judge(edit held: Clinging, reef: Reef, seconds: F64) -> List<Event> {
  claim every event in result { event is :slipped(_) | :torn(_) }
  claim if result.is_empty() { identical(held, old held) } else { held.numb_for == numb_ticks }
  claim result.is_empty()
    == (not is_snagged(old held.grips) and old held.grips.pull() <= old held.grips.limit())
  claim every grip in held.grips.all { (old held.grips).has(grip.tip) }
  claim identical(held.rides, old held.rides)

  // A snag ends at once, and if the manta's grips can bear their own pull, that's all that happens.
  spec on_manta = (old held.grips.all).filter(grip => grip.is_on_manta())
  claim if is_snagged(old held.grips) and not must_manta_go_first(old held.grips) {
    result.first() is some(:slipped(_))
      and (every grip in held.grips.all { grip.is_on_manta() })
      and (on_manta.sum(grip => Int(grip.strain)) > 100 * on_manta.size
        or result.size == 1 and held.grips.all == on_manta)
  }

  // Nothing slips without a snag, or ahead of a grip on the manta that has to go first.
  claim if result.any(event => event is :slipped(_)) { is_snagged(old held.grips) }
  claim if must_manta_go_first(old held.grips) { result.first() is some(:torn(_)) }

  // The star is never left with too great a pull, or snagged, unless a grip has torn.
  claim held.grips.pull() <= held.grips.limit() or result.any(event => event is :torn(_))
  claim if is_snagged(held.grips) {
    must_manta_go_first(held.grips) and result.any(event => event is :torn(_))
  }

  // Nothing else touches the grips before, between or after the three steps.
  claim Clinging.slip.calls.size == 2 and Clinging.give_way.calls.size == 1
  claim before Clinging.slip(judged) {
    if Clinging.give_way never called {
      identical(judged, old held)
    } else {
      any Clinging.give_way(left) returned _ { identical(judged, left) }
    }
  }

  claim before Clinging.give_way(judged) {
    any Clinging.slip(left) returned _ { identical(judged, left) }
  }

  claim last Clinging.slip(left) returned _ and identical(left, held)

  // A tear is only reported for a grip that gave way, so a slip never is one.
  claim every Clinging.give_way(_) returned tear {
    result.count(event => event is :torn(_)) == if tear is none { 0 } else { 1 }
  }

  slipped = held.slip(reef, seconds)
  torn = held.give_way(reef, seconds)
  slipped_late = held.slip(reef, seconds)
  [slipped, torn, slipped_late].filter_map(event => event)
}
