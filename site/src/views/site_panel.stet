// The selected site: its sky, its buildings and its people.
import icons { Icon }
import ../rules/calendar { game_years, in_years, whole_years }
import ../rules/equipment { Kind, field_kilowatts, habitat_beds, is_badly_worn, mine_crew }
import ../rules/sites { Site }
import ../rules/sky { band_light, daylight, next_turn_of_night }
import ../state/game
import ./order_button { OrderButton }
import ./planner { Planner }
import ./site_details { Cables, Residents }
import ../words { kilowatts, latitude_text, money, tonnes }

pub view SitePanel(site: Site) {
  <div class="site" tabindex="-1">
    <hgroup>
      <h2>{site.title}</h2>
      <p>"{site.band.title}, {latitude_text(site.band.latitude)} · {site.band.ice}% richness"</p>
    </hgroup>
    <Sky latitude={site.band.latitude}/>
    <IceLeft site={site}/>
    <ul>
      for kind in Kind.all { <Buildings kind={kind} site={site}/> }
    </ul>
    <div class="pair">
      <OrderButton
        id="refit-site"
        order={:refit(:only(site))}
        tip="Renew this site's buildings and cables"
      >
        "Refit site {money(game.colony.price(:refit(:only(site))))}"
      </OrderButton>
      <OrderButton id="refit-all" order={:refit(:everywhere)} tip="Renew everything on the moon">
        "Refit all {money(game.colony.price(:refit(:everywhere)))}"
      </OrderButton>
    </div>
    <Planner site={site}/>
    <Cables site={site}/>
    <Residents site={site}/>
  </div>
}

view Sky(latitude: Int) {
  live year = in_years(game.colony.now)
  live season = daylight(@year, latitude)
  live curve =
    List.filled_by(game_years + 1, it => "{it},{100 - band_light(F64(it), latitude)}").join(" ")

  <figure>
    <figcaption id="sky">
      <b>"{@season.title}, {band_light(@year, latitude)}% light"</b>
      if next_turn_of_night(game.colony.now, latitude) is some(then) {
        <span>
          "{if @season == :polar_night { "Sunrise" } else { "Long night" }} in year {whole_years(then)}"
        </span>
      }
    </figcaption>
    <svg
      viewBox="0 0 {game_years} 100"
      preserveAspectRatio="none"
      role="img"
      aria-label="This site's light through both orbits"
    >
      <polygon points="0,100 {@curve} {game_years},100"/>
      <line x1={@year} x2={@year} y1="0" y2="100"/>
    </svg>
  </figure>
}

view IceLeft(site: Site) {
  live ice = game.colony.ice.at(site)

  <figure id="ice" class="ice">
    <figcaption>
      <b>
        "{tonnes(@ice.left)} of ice"
        if @ice.stage() != :plentiful { <span class="warning">" · {@ice.stage().title}"</span> }
      </b>
      if @ice.prospect(game.day.at(site).yearly_income()) is some(prospect) {
        <span>{prospect.words()}</span>
      }
    </figcaption>
    <div
      class="gauge"
      role="meter"
      aria-label="Ice left"
      aria-valuenow={@ice.left}
      aria-valuemax={@ice.full}
    >
      <div style.width="{100.0 * F64(@ice.left) / F64(@ice.full)}%"></div>
    </div>
  </figure>
}

view Buildings(kind: Kind, site: Site) {
  live stock = game.survey.at(site).stock(kind)

  <li class={kind.name}>
    match kind {
      :solar_field => <Icon name={icons.sun}/>
      :ice_mine => <Icon name={icons.gem}/>
      :habitat => <Icon name={icons.house}/>
    }
    <div>
      <b>{@stock.count.with_noun(kind.title, "{kind.title}s")}</b>
      if @stock.count > 0 {
        <span
          class="condition"
          class.warning={is_badly_worn(@stock.state)}
          tabindex="0"
          data-tip="Condition, which falls a point each year"
        >
          "{@stock.state}%"
        </span>
      }
      <small>
        if kind == :ice_mine and game.colony.ice.at(site).stage() == :worked_out {
          "No ice is left to mine"
        } else if @stock.count > 0 {
          {performance(kind, site)}
        } else {
          {promise(kind)}
        }
      </small>
    </div>
    if @stock.count > 0 {
      <OrderButton
        order={:salvage(kind, site)}
        class="ghost icon small"
        aria-label="Salvage {kind.title}"
        tip="Salvage one for {money(-game.colony.price(:salvage(kind, site)))}"
      >
        <Icon name={icons.minus}/>
      </OrderButton>
    }
    <OrderButton
      order={:build(kind, site)}
      class="small"
      aria-label="Build {kind.title}"
      tip="Build one. {promise(kind)}"
    >
      <Icon name={icons.plus}/>{money(kind.price)}
    </OrderButton>
  </li>
}

fn promise(kind: Kind) -> Text {
  match kind {
    :solar_field => "Makes up to {field_kilowatts} kW by day."
    :ice_mine => "Employs {mine_crew} adults living here."
    :habitat => "Sleeps {habitat_beds}."
  }
}

fn performance(kind: Kind, site: Site) -> Text {
  (here, reading) = (game.survey.at(site), game.day.at(site))
  match kind {
    :solar_field => "Making {kilowatts(reading.made)} on average"
    :ice_mine if here.miners() == 0 => "No adults live here to work"
    :ice_mine => "{here.miners()}/{here.mines.count * mine_crew} miners · {reading.mining}% power"
    :habitat if here.heads.residents == 0 => "{here.habitats.count * habitat_beds} empty beds"
    :habitat =>
      "{here.heads.residents}/{here.habitats.count * habitat_beds} beds · {reading.warmth}% power"
  }
}
