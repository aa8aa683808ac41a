// Shares out the power that's being made at one moment: to homes first, and then to mines.
import ./calendar { Quarter }
import ./chains { alone_without_a_cable, is_joined }
import ./equipment { Cable }
import ./network { Network, Share, is_best_share, number_grids }
import ./sites { Site, site_count }

// Kilowatts at each site, in the order of Site.all.
pub type BySite = List<Size> where it.size == site_count

data Route { from: Site, to: Site, share: Share }

spec fn has_route(routes: [Route], from: Site, to: Site) -> Bool {
  any route in routes { route.from == from and route.to == to }
}

// The routes are in order of their losses, so power is used as near to its field as it can be.
pub type Wiring { grids: List<Int>, routes: List<Route>, pub readonly network: Network }
  claim @grids.size == site_count
  claim every route in @routes { @grids[Int(route.from)] == @grids[Int(route.to)] }
  claim every later in 0..@routes.size {
    every earlier in 0..later { @routes[earlier].share >= @routes[later].share }
  }
  claim every route in @routes { route.share == @network.share(route.from, route.to) }
  claim every from: Site {
    every to: Site {
      if @grids[Int(from)] == @grids[Int(to)] { has_route(@routes, from, to) }
    }
  }

pub fn Wiring.new(cables: [Cable], now: Quarter) -> Wiring {
  claim every cable in cables { result.connects(cable.from, cable.to) }
  claim every a: Site {
    every b: Site { result.connects(a, b) == is_joined(cables, a, b) }
  }

  claim every a: Site {
    every b: Site { is_best_share(cables, now, a, b, result.network.share(a, b)) }
  }

  claim every site: Site {
    if every cable in cables { cable.from != site and cable.to != site } {
      result.leaves_alone(site)
    }
  } by {
    alone_without_a_cable(cables, site)
  }

  (grids, paths) = (number_grids(cables), Network(cables, now))
  var routes = List<Route>()
  for row, from in Site.all {
    for column, to in Site.all {
      invariant every a: Site {
        every b: Site {
          if (Int(a) < row or (a == from and Int(b) < column)) and grids[Int(a)] == grids[Int(b)] {
            has_route(routes, a, b)
          }
        }
      }

      if grids[Int(from)] == grids[Int(to)] {
        routes.push(Route { from, to, share: paths.share(from, to) })
      }
    }
  }

  routes.sort_by(route => -route.share)
  Wiring { grids, routes, network: paths }
}

pub fn Wiring.connects(self, a: Site, b: Site) -> Bool { @grids[Int(a)] == @grids[Int(b)] }

pub spec fn Wiring.leaves_alone(self, site: Site) -> Bool {
  every other: Site { other == site or not @connects(other, site) }
}

// `sent` is what leaves, before any of it is lost.
pub data Transfer { from: Site, to: Site, sent: Size }

pub data Flow {
  made: BySite,
  spare: BySite,
  homes_short: BySite,
  mines_short: BySite,
  transfers: List<Transfer>,
}

spec fn sent_from(site: Site, transfers: [Transfer]) -> Int {
  transfers.sum(transfer => if transfer.from == site { transfer.sent } else { 0 })
}

spec fn arriving_at(site: Site, transfers: [Transfer], network: Network) -> Int {
  transfers.sum(transfer => if transfer.to == site { after_losses(transfer, network) } else { 0 })
}

spec fn after_losses(transfer: Transfer, network: Network) -> Int {
  transfer.sent * network.share(transfer.from, transfer.to) / 1000
}

// Nothing goes short while a field that's connected to it has power to spare.
pub spec fn Wiring.wastes_nothing(self, flow: Flow) -> Bool {
  every field: Site {
    every site: Site {
      if @connects(field, site) and flow.spare[Int(field)] > 0 {
        flow.homes_short[Int(site)] == 0 and flow.mines_short[Int(site)] == 0
      }
    }
  }
}

// Power passes only between connected sites, and some is always lost on the way.
pub spec fn Wiring.keeps_to_the_cables(self, flow: Flow) -> Bool {
  every transfer in flow.transfers {
    @connects(transfer.from, transfer.to)
      and (transfer.from == transfer.to or after_losses(transfer, @network) < transfer.sent)
  }
}

// A site gives up just what it sends, and gets just what's left of all that's sent to it.
pub spec fn Wiring.balances(self, flow: Flow, homes: BySite, mines: BySite) -> Bool {
  every site: Site {
    i = Int(site)
    got = homes[i] - flow.homes_short[i] + mines[i] - flow.mines_short[i]
    flow.made[i] - flow.spare[i] == sent_from(site, flow.transfers)
      and got == arriving_at(site, flow.transfers, @network)
  }
}

pub fn Wiring.share_out(self, supply: BySite, homes: BySite, mines: BySite) -> Flow {
  // No mine gets any power while a home that's connected to it is short.
  claim every home: Site {
    every mine: Site {
      if @connects(home, mine) and result.homes_short[Int(home)] > 0 {
        result.mines_short[Int(mine)] == mines[Int(mine)]
      }
    }
  }

  claim result.made == supply
  claim @wastes_nothing(result)
  claim @keeps_to_the_cables(result)
  claim @balances(result, homes, mines)

  // A site gets nothing if no field that's connected to it makes anything.
  claim every site: Site {
    if every field: Site { not @connects(field, site) or supply[Int(field)] == 0 } {
      result.homes_short[Int(site)] == homes[Int(site)]
        and result.mines_short[Int(site)] == mines[Int(site)]
    }
  }

  // A site's own homes have the first call on its fields, whatever else is connected to them.
  claim every i in 0..site_count { result.homes_short[i] <= max(0, homes[i] - supply[i]) }

  // A site with no cable has just what its own fields make.
  claim every site: Site {
    i = Int(site)
    if @leaves_alone(site) {
      result.homes_short[i] == max(0, homes[i] - supply[i])
        and result.mines_short[i] == max(0, mines[i] - max(0, supply[i] - homes[i]))
    }
  }

  // No more is delivered than the fields gave up.
  claim homes.sum() - result.homes_short.sum() + mines.sum() - result.mines_short.sum()
    <= supply.sum() - result.spare.sum()
  claim every i in 0..site_count {
    result.homes_short[i] <= homes[i] and result.mines_short[i] <= mines[i]
  }

  var spare: BySite = supply, homes_short: BySite = homes, mines_short: BySite = mines
  var transfers = @serve(edit spare, edit homes_short)

  // A home that's still short has drained its whole grid, so there's nothing there for a mine.
  prove every home: Site {
    every field: Site {
      if @connects(field, home) and homes_short[Int(home)] > 0 { spare[Int(field)] == 0 }
    }
  }

  transfers.append(@serve(edit spare, edit mines_short))
  Flow { made: supply, spare, homes_short, mines_short, transfers }
}

fn Wiring.serve(self, edit spare: BySite, edit short: BySite) -> List<Transfer> {
  claim every route in @routes { spare[Int(route.from)] == 0 or short[Int(route.to)] == 0 }
  claim every i in 0..site_count { spare[i] <= old spare[i] and short[i] <= old short[i] }
  claim every i in 0..site_count {
    short[i] == old short[i]
      or any route in @routes { Int(route.to) == i and old spare[Int(route.from)] > 0 }
  }

  claim old short.sum() - short.sum() <= old spare.sum() - spare.sum()
  claim every transfer in result { @connects(transfer.from, transfer.to) and transfer.sent > 0 }
  claim every site: Site {
    old spare[Int(site)] - spare[Int(site)] == sent_from(site, result)
  }

  claim every site: Site {
    old short[Int(site)] - short[Int(site)] == arriving_at(site, result, @network)
  }

  claim every site: Site {
    short[Int(site)] <= max(0, old short[Int(site)] - old spare[Int(site)])
  }

  claim every site: Site {
    i = Int(site)
    if @leaves_alone(site) { spare[i] - short[i] == old spare[i] - old short[i] }
  }

  var transfers = List<Transfer>()
  for at, route in @routes {
    invariant every site: Site {
      i = Int(site)
      spare[i] - short[i] == old spare[i] - old short[i]
        or (not @leaves_alone(site) and short[i] <= max(0, old short[i] - old spare[i]))
    }

    invariant every done in 0..at {
      spare[Int(@routes[done].from)] == 0 or short[Int(@routes[done].to)] == 0
    }

    // A site's route to itself loses nothing, so it comes before any that uses a cable.
    prove every site: Site {
      route.from == route.to or spare[Int(site)] == 0 or short[Int(site)] == 0
    } by {
      prove has_route(@routes, site, site)
    }

    (from, to) = (Int(route.from), Int(route.to))
    if spare[from] == 0 or short[to] == 0 { continue }
    (sent, received) = send(spare[from], short[to], route.share)
    spare[from] -= sent
    short[to] -= received
    transfers.push(Transfer { from: route.from, to: route.to, sent })
  }

  transfers
}

// Returns what's sent and what's received. It sends enough to cover the losses, if it can.
fn send(spare: Size, wanted: Size, share: Share) -> (Size, Size) {
  claim result.1 <= result.0 <= spare and result.1 <= wanted
  claim result.0 == spare or result.1 == wanted
  claim result.1 == result.0 * share / 1000

  sent = min(spare, (wanted * 1000).ceil_div(share))
  (sent, sent * share / 1000)
}
