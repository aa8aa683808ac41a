// A flat map with a button for every site, including those on the far side of the globe.
import ../rules/calendar { in_years }
import ../rules/cold { counts_as_cold }
import ../rules/ice { Stage, tonnes_a_percent }
import ../rules/sites { Band, Site }
import ../rules/sky { band_light }
import ../state/game
import ../state/selection
import ../words { tonnes }

table mark(stage: Stage) -> Str {
  :plentiful  => ""
  :thin       => "!"
  :worked_out => "×"
}

pub view SiteMap() {
  <div class="map" role="group" aria-label="All sites">
    for band in Band.all {
      <div
        class="band"
        style.background-color="rgb(255 200 90 / {band_light(in_years(game.colony.now), band.latitude) * 45 / 100}%)"
      >
        for site in Site.all.filter(it => it.band == band) { <SiteButton site={site}/> }
      </div>
    }
    <p class="legend" aria-hidden="true">
      <span><i class="ice"></i>"Ice left"</span>
      <span><b>{mark(:thin)}</b>"Thin"</span>
      <span><b>{mark(:worked_out)}</b>"Worked out"</span>
    </p>
  </div>
}

view SiteButton(site: Site) {
  live here = game.survey.at(site)
  live stage = @here.ice.stage()
  live ice_text =
    "{tonnes(@here.ice.left)} of ice{if @stage == :plentiful { "" } else { ", {@stage.title}" }}"

  <button
    class="plain"
    class.built={@here.is_built()}
    class.making={game.day.at(site).made > 0}
    class.settled={@here.heads.residents > 0}
    class.cold={counts_as_cold(game.day.at(site).warmth)}
    style.left="{(site.longitude + 185) * 100 / 385}%"
    aria-label={site.title}
    aria-pressed={selection.site == site}
    aria-description={@ice_text}
    data-tip="{site.title}: {@ice_text}"
    on.click={selection.pick_and_face(site)}
  >
    // All the bars have one scale, which the richest deposit fills, so that sites can be compared.
    <i class="gauge">
      <i class="ice" style.width="{@here.ice.left.ceil_div(tonnes_a_percent)}%"></i>
    </i>
    if @stage != :plentiful { <b>{mark(@stage)}</b> }
  </button>
}
