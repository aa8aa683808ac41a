// A flat map with a button for every site, including those on the far side of the globe.
import ../rules/calendar { in_years }
import ../rules/colonist { warm_enough_for_children }
import ../rules/sites { Band, Site }
import ../rules/sky { band_light }
import ../state/camera
import ../state/game
import ../state/selection

pub view SiteMap() {
  <div class="map" role="group" aria-label="All sites">
    for band in Band.all {
      <div
        class="band"
        style.background-color="rgb(255 200 90 / {band_light(in_years(game.colony.now), band.latitude) * 45 / 100}%)"
      >
        for site in Site.all.filter(it => it.band == band) { <SiteButton site={site}/> }
      </div>
    }
  </div>
}

view SiteButton(site: Site) {
  live here = game.survey.at(site)

  <button
    class="plain"
    class.built={@here.is_built()}
    class.making={game.day.at(site).made > 0}
    class.settled={@here.heads.residents > 0}
    class.cold={game.day.at(site).warmth < warm_enough_for_children}
    style.left="{(site.longitude + 185) * 100 / 385}%"
    aria-label={site.title}
    aria-pressed={selection.site == site}
    data-tip={site.title}
    on.click={
      selection.pick(site)
      camera.look_at(site)
    }
  ></button>
}
