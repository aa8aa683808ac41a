// The ice that's left at each site. Only this file can change it.
import json { Json }
import ./sites { Site, site_count }

pub const tonnes_a_percent = 1600

pub fn full_deposit(site: Site) -> Size { tonnes_a_percent * site.band.ice }

pub table Stage | title: Str {
  plentiful     | "plentiful"
  thin          | "thin"
  worked_out    | "worked out"
}

// One site's ice, in tonnes.
pub data Deposit { full: Size, left: Size }

fn Deposit.thin_at(self) -> Size { @full / 4 }

pub fn Deposit.stage(self) -> Stage {
  claim (result == :worked_out) == (@left == 0)
  claim (result == :plentiful) == (4 * @left > @full)

  if @left == 0 { :worked_out } else if @left <= @thin_at() { :thin } else { :plentiful }
}

// What mines earn in a quarter, if they'd earn `in_full` from plentiful ice. A tonne sells for ¢1.
pub fn Deposit.earnings(self, in_full: Size) -> Size {
  min(if @stage() == :plentiful { in_full } else { in_full / 2 }, @left)
}

pub data Prospect { stage: Stage, years: Size }

pub fn Prospect.words(self) -> Text { "{@stage.title} in {@years.with_noun("year", "years")}" }

// The next stage, and the years until it at this income, rounded up. It's none if nothing is
// earned.
pub fn Deposit.prospect(self, yearly_income: Size) -> Prospect? {
  if yearly_income == 0 { return none }
  match @stage() {
    :plentiful => Prospect { stage: :thin, years: (@left - @thin_at()).ceil_div(yearly_income) }
    :thin => Prospect { stage: :worked_out, years: @left.ceil_div(yearly_income) }
    :worked_out => none
  }
}

// The tonnes are in the order of Site.all.
pub type Ice { pub readonly tonnes: List<Size> }
  // No site has less than none, or more than it started with.
  claim @tonnes.size == site_count
  claim every site in Site.all { 0 <= @tonnes[Int(site)] <= 1600 * site.band.ice }

pub Ice is Json

pub fn Ice.new() -> Ice {
  claim every site: Site { result.at(site).left == 1600 * site.band.ice }

  Ice { tonnes: Site.all.map(full_deposit) }
}

pub fn Ice.at(self, site: Site) -> Deposit {
  claim result.full == 1600 * site.band.ice and result.left == @tonnes[Int(site)]

  Deposit { full: full_deposit(site), left: @tonnes[Int(site)] }
}

pub fn Ice.mine(edit self, mined: [Size]) {
  require mined.size == site_count
  proved require every site: Site { mined[Int(site)] <= @at(site).left }
  claim every site: Site {
    @at(site).left == (old self).at(site).left - mined[Int(site)]
  }

  @tonnes = Site.all.map(site => @tonnes[Int(site)] - mined[Int(site)])
}
