// How high and low the courier's cash would go along a stretch of the route. Two stretches' swings
// give the swing of one followed by the other, so the search can judge a rearranged route without
// walking it again.
import ./money { Shillings }

// A courier who arrives with anything from `low` to `high` collects and delivers the amounts here.
// With less, the cash would dip below zero, so that much less is delivered. With more, it would
// rise past the limit, so that much less is collected.
pub data Swing { low: Shillings, high: Shillings, collected: Total, delivered: Total }
  where low <= high

pub type Total = Int where it >= 0

pub fn Swing.collected_with(self, cash: Int) -> Int { @collected - max(cash - @high, 0) }
pub fn Swing.delivered_with(self, cash: Int) -> Int { @delivered - max(@low - cash, 0) }

// The swing of one stop, at a kiosk that `amount` would serve in full. A delivery is negative.
pub fn Swing.of_stop(amount: Int, limit: Shillings) -> Swing {
  claim every cash in 0..=limit {
    result.collected_with(cash) == min(max(amount, 0), limit - cash)
      and result.delivered_with(cash) == min(max(-amount, 0), cash)
  }

  collected = amount.clamp(0, limit)
  delivered = -amount.clamp(-limit, 0)
  Swing { low: delivered, high: limit - collected, collected, delivered }
}

pub fn Swing.then(self, next: Swing) -> Swing {
  // Whatever the courier arrives with, this moves the same cash as the two stretches in turn.
  claim every cash: Shillings {
    between = cash + @collected_with(cash) - @delivered_with(cash)
    result.collected_with(cash) == @collected_with(cash) + next.collected_with(between)
      and result.delivered_with(cash) == @delivered_with(cash) + next.delivered_with(between)
  }

  gain = @collected - @delivered

  // These are lost even if the courier arrives with the best amount for it.
  lacking = max(next.low - (@high + gain), 0)
  excess = max(@low + gain - next.high, 0)

  Swing {
    low: (next.low - gain).clamp(@low, @high),
    high: (next.high - gain).clamp(@low, @high),
    collected: @collected + next.collected - excess,
    delivered: @delivered + next.delivered - lacking,
  }
}
