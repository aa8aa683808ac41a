// The selected site's cables, and its people one by one.
import icons { Icon }
import ../rules/names { name_of }
import ../rules/network { share_after }
import ../rules/sites { Site }
import ../state/game
import ../state/selection
import ../words { money }
import ./order_button { OrderButton }

pub view Cables(site: Site) {
  live cables = game.colony.works.cables.filter(cable => cable.touches(site))

  if not @cables.is_empty() {
    <section id="cables">
      <h3>"Cables, and the power that gets through each"</h3>
      <div class="pair">
        for cable in @cables key (cable.from, cable.to) {
          far_end = if cable.from == site { cable.to } else { cable.from }
          <button class="small" on.click={selection.go_to(far_end)}>
            "{far_end.title} {share_after(cable.effective_km(game.colony.now)) / 10}%"
          </button>
          refund = money(-game.colony.price(:take_up_cable(site, far_end)))
          <OrderButton
            order={:take_up_cable(site, far_end)}
            class="ghost small"
            aria-label="Take up for {refund} the cable to {far_end.title}"
          >
            <Icon name={icons.minus}/>"Take up for {refund}"
          </OrderButton>
        }
      </div>
    </section>
  } else if game.survey.at(site).fields.count > 0 and game.survey.at(site).heads.residents == 0 {
    <p class="warning">"No cable reaches these fields, so nobody can use their power."</p>
  }
}

pub view Residents(site: Site) {
  live here = game.survey.at(site)
  live children = @here.heads.residents - @here.heads.adults
  live people = game.colony.roll.people.filter(person => person.bed() == site)

  if not @people.is_empty() {
    <section id="residents">
      <h3>
        "{@here.heads.adults.with_noun("adult", "adults")} ({@here.idle_adults()} without work), "
        {@children.with_noun("child", "children")}
        if @here.heads.on_the_way > 0 { ", {@here.heads.on_the_way} on the way" }
      </h3>
      <div class="crowd" aria-hidden="true">
        for person in @people key person.id {
          <span
            class.child={not person.is_adult(game.colony.now)}
            class.chilled={person.chill > 0}
            class.traveling={not person.lives_at(site)}
            data-tip="{name_of(person.id)}, {person.age(game.colony.now)}"
          ></span>
        }
      </div>
    </section>
  }
}
