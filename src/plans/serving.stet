// Makes a plan from an order of kiosks, by moving as much cash as possible at each.
part of plans

// Goes to a kiosk next, and collects or delivers as much as possible. If that's nothing, or
// there isn't time, there's no stop.
pub fn Plan.serve(edit self, site: Size) {
  require site < @taken.size and @taken[site] == 0
  proved require site < @taken.size and @taken[site] == 0
  claim identical(@day, old @day)
  claim if (old self).moves_all_it_can() { @moves_all_it_can() }
  claim every other, amount in @taken { other == site or amount == (old @taken)[other] }
  claim identical(@trip(), extended((old self).trip(), @day, site))

  claim @stops.size == old @stops.size + if @taken[site] == 0 { 0 } else { 1 }
  claim if has_time_for(@day, old @stops, @day.sites[site].kiosk) {
    (@taken[site] == @day.sites[site].full_amount()
        or @returned == 0
        or @returned == @day.courier.limit)
      and @collected
        == old @collected + min(@day.sites[site].spare(), @day.courier.limit - old @returned)
      and @delivered == old @delivered + min(@day.sites[site].shortage(), old @returned)
  } else {
    identical(self, old self)
  }

  amount = @day.sites[site].full_amount().clamp(-@returned, @day.courier.limit - @returned)

  // The amount is one of these three, and each is in whole units.
  prove @day.sites[site].full_amount() % @day.unit == 0
  prove (-@returned) % @day.unit == 0
  prove (@day.courier.limit - @returned) % @day.unit == 0
  prove amount % @day.unit == 0
  if amount != 0 and @can_reach(site) { @add_stop(site, amount) }
}

pub fn Plan.serving(day: Frozen<Day>, order: [Size]) -> Plan {
  proved require order.all_distinct(site => site) and every site in order { site < day.sites.size }
  claim identical(result.day, day)
  claim result.moves_all_it_can()
  claim identical(result.trip(), trimmed_by_hand(day, order))

  // For this order of kiosks, no other amounts leave less need unmet, or less spare cash. With a
  // shift, that's so if no kiosk is passed over.
  claim every amounts: [Int] {
    if may_move(day, order, amounts) and (day.shift is none or result.stops.size == order.size) {
      moves_at_most(amounts, result.delivered, result.collected)
    }
  }

  var plan = Plan.new(day)
  for at, site in order {
    invariant every later in at..order.size { plan.taken[order[later]] == 0 }
    invariant plan.stops.size <= at
    invariant identical(plan.trip(), trimmed_by_hand(day, order[..at]))

    invariant every amounts: [Int] {
      if may_move(day, order, amounts) and (day.shift is none or plan.stops.size == at) {
        moves_at_most(amounts[..at], plan.delivered, plan.collected)
      }
    }

    spec delivered = plan.delivered
    spec collected = plan.collected
    plan.serve(site)
    prove every amounts: [Int] {
      if may_move(day, order, amounts) and (day.shift is none or plan.stops.size == at + 1) {
        moves_at_most(amounts[..at + 1], plan.delivered, plan.collected)
      }
    } by {
      holding_back_never_helps(day, order, amounts, at, delivered, collected)
    }
  }

  plan
}

// A courier who has delivered and collected at least as much as another, and moves all that can be
// moved at the next kiosk, is still at least level on both.
proof fn holding_back_never_helps(
  day: Day,
  order: [Size],
  amounts: [Int],
  at: Int,
  delivered: Int,
  collected: Int,
) {
  require may_move(day, order, amounts), 0 <= at < order.size, order[at] < day.sites.size
  require moves_at_most(amounts[..at], delivered, collected)
  require 0 <= day.courier.starting_cash + collected - delivered <= day.courier.limit
  claim moves_at_most(
    amounts[..at + 1],
    min(delivered + day.sites[order[at]].shortage(), day.courier.starting_cash + collected),
    min(
      collected + day.sites[order[at]].spare(),
      day.courier.limit - day.courier.starting_cash + delivered,
    ),
  )
}

// Takes this plan's kiosks in order, with their figures rounded to the unit. It passes over those
// where no cash would then change hands, and those that there isn't time for.
pub fn Plan.reworked(self, shift: Shift?, unit: Unit = 1) -> Plan {
  proved require @day.courier.starting_cash % unit == 0 and @day.courier.limit % unit == 0
  claim identical(result.day.courier, @day.courier) and result.day.sites.size == @day.sites.size
  claim every at, site in result.day.sites { identical(site, @day.sites[at].rounded(unit)) }
  claim result.day.shift == shift and result.day.unit == unit
  claim identical(result.trip(), trimmed_by_hand(result.day, @stops.map(stop => stop.site)))
  claim result.moves_all_it_can()

  sites = @day.sites.map(site => site.rounded(unit))
  Plan.serving(
    Frozen.of(Day { courier: @day.courier, sites, shift, unit }),
    @stops.map(stop => stop.site),
  )
}
