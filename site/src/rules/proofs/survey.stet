// Carries what's true of each watch over to the whole day.
part of survey

// This is what a day's claims need to know about how one watch was shared out.
spec fn Survey.is_watch(self, sun: Vector, flow: Flow) -> Bool {
  every site: Site {
    (homes, mines, own) = (@home_need(site), @mine_need(site), @own_power(site, sun))
    (to_homes, to_mines) =
      (homes - flow.homes_short[Int(site)], mines - flow.mines_short[Int(site)])
    is_unpowered = every field: Site {
      not @wiring.connects(field, site) or @own_power(field, sun) == 0
    }

    is_behind_a_home = any home: Site {
      @wiring.connects(home, site) and flow.homes_short[Int(home)] > 0
    }

    to_homes >= min(own, homes)
      and to_mines >= 0
      and (not is_unpowered or (to_homes == 0 and to_mines == 0))
      and (not is_behind_a_home or to_mines == 0)
      and (not @wiring.leaves_alone(site)
        or (to_homes == min(own, homes) and to_mines == min(max(0, own - homes), mines)))
  }
}

spec fn Survey.is_day(self, suns: [Vector], flows: [Flow], day: Day) -> Bool {
  flows.size == suns.size
    and @averages(flows, day)
    and every watch, sun in suns { @is_watch(sun, flows[watch]) }
}

proof fn unlit_sites_get_nothing(survey: Survey, suns: [Vector], flows: [Flow], day: Day) {
  require survey.is_day(suns, flows, day)
  claim every site: Site {
    if survey.is_unlit(site, suns) {
      (day.at(site).warmth == 0 or survey.at(site).heads.residents == 0)
        and (day.at(site).mining == 0 or survey.mine_need(site) == 0)
    }
  } by {
    (i, homes, mines) = (Int(site), survey.home_need(site), survey.mine_need(site))
    prove every watch, flow in flows {
      flow.homes_short[i] == homes and flow.mines_short[i] == mines
    } by {
      prove every field: Site {
        not survey.wiring.connects(field, site) or survey.own_power(field, suns[watch]) == 0
      }
    }

    sum_bounds(flows, flow => homes - flow.homes_short[i], 0, 0)
    sum_bounds(flows, flow => mines - flow.mines_short[i], 0, 0)
  }
}

proof fn own_fields_come_first(survey: Survey, suns: [Vector], flows: [Flow], day: Day) {
  require survey.is_day(suns, flows, day)
  claim every site: Site {
    if survey.wiring.leaves_alone(site) {
      day.at(site).warmth == survey.warmth_alone(site, suns)
        and day.at(site).mining == survey.mining_alone(site, suns)
    } else {
      day.at(site).warmth >= survey.warmth_alone(site, suns)
    }
  } by {
    own_power_adds_up(survey, suns, flows, site)
    (i, homes) = (Int(site), survey.home_need(site))
    shares_keep_order(
      suns.sum(sun => min(survey.own_power(site, sun), homes)),
      homes,
      flows.sum(flow => homes - flow.homes_short[i]),
      homes,
    )
  }
}

proof fn own_power_adds_up(survey: Survey, suns: [Vector], flows: [Flow], site: Site) {
  require flows.size == suns.size, every watch, sun in suns { survey.is_watch(sun, flows[watch]) }

  spec homes = survey.home_need(site)
  spec mines = survey.mine_need(site)
  spec to_homes = flows.sum(flow => homes - flow.homes_short[Int(site)])
  spec to_mines = flows.sum(flow => mines - flow.mines_short[Int(site)])
  spec own_for_homes = suns.sum(sun => min(survey.own_power(site, sun), homes))
  spec own_for_mines = suns.sum(sun => min(max(0, survey.own_power(site, sun) - homes), mines))
  claim to_homes >= own_for_homes
  claim if survey.wiring.leaves_alone(site) {
    to_homes == own_for_homes and to_mines == own_for_mines
  }

  if suns.size > 0 { own_power_adds_up(survey, suns[1..], flows[1..], site) }
}

proof fn homes_lead_all_day(survey: Survey, suns: [Vector], flows: [Flow], day: Day) {
  require survey.is_day(suns, flows, day)
  claim every home: Site {
    every mine: Site {
      if survey.wiring.connects(home, mine) and survey.mine_need(mine) > 0 {
        day.at(mine).mining <= day.at(home).warmth
      }
    }
  } by {
    (homes, mines) = (survey.home_need(home), survey.mine_need(mine))
    prove every watch, flow in flows {
      flow.homes_short[Int(home)] == 0
        or (flow.homes_short[Int(home)] <= homes and flow.mines_short[Int(mine)] == mines)
    } by {
      prove survey.is_watch(suns[watch], flow)
    }

    homes_lead_in_total(flows, home, mine, homes, mines)
    shares_keep_order(
      flows.sum(flow => mines - flow.mines_short[Int(mine)]),
      mines,
      flows.sum(flow => homes - flow.homes_short[Int(home)]),
      homes,
    )
  }
}

// In each watch, either the home gets all of its need or the mine gets none of its own.
proof fn homes_lead_in_total(flows: [Flow], home: Site, mine: Site, homes: Int, mines: Int) {
  require homes >= 0, mines >= 0
  require every flow in flows {
    flow.homes_short[Int(home)] == 0
      or (flow.homes_short[Int(home)] <= homes and flow.mines_short[Int(mine)] == mines)
  }

  claim flows.sum(flow => mines - flow.mines_short[Int(mine)]) * homes
    <= flows.sum(flow => homes - flow.homes_short[Int(home)]) * mines

  if flows.size > 0 { homes_lead_in_total(flows[1..], home, mine, homes, mines) }
}

proof fn shares_keep_order(less: Int, its_need: Int, more: Int, other_need: Int) {
  claim if its_need > 0 and other_need > 0 and less * other_need <= more * its_need and more >= 0 {
    in_percent(less, its_need) <= in_percent(more, other_need)
  }

  if its_need > 0 and other_need > 0 and less * other_need <= more * its_need and less >= 0 {
    percent = in_percent(less, its_need)
    prove percent * 12 * its_need <= 100 * less
    prove percent * 12 * other_need <= 100 * more
  }
}
