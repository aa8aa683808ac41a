// The forms for the orders that need a site to be picked: a cable, a move and a diversion.
import icons { Icon }
import ../rules/calendar { in_months }
import ../rules/cold { counts_as_cold }
import ../rules/journey { Journey }
import ../rules/network { share_after }
import ../rules/orders { Order, Party, fare, journey_quarters }
import ../rules/quote { warmth_on_arrival }
import ../rules/sites { Site, distance }
import ../state/game
import ../state/selection { Plan, Purpose }
import ../words { money }

pub view Planner(site: Site) {
  if selection.plan is some(plan) {
    <PlanForm plan={plan}/>
  } else {
    <div class="pair">
      <button disabled={game.colony.is_over()} on.click={selection.begin_plan(:cable(site))}>
        <Icon name={icons.cable}/>"Lay cable…"
      </button>
      <button
        disabled={game.colony.is_over() or game.survey.at(site).heads.residents == 0}
        on.click={selection.begin_plan(:move(site))}
      >
        <Icon name={icons.truck}/>"Move people…"
      </button>
    </div>
  }
}

fn heading(purpose: Purpose) -> Text {
  match purpose {
    :cable(from) => "Cable from {from.title}"
    :move(from) => "Move from {from.title}"
    :divert(journey) => "Divert from {journey.to.title}"
  }
}

pub view PlanForm(plan: Plan) {
  <section id="plan" aria-label="Plan" tabindex="-1" autofocus>
    if plan.to is some(to) {
      <h3>"{heading(plan.purpose)} to {to.title}"</h3>
      match plan.purpose {
        :cable(from) => <CableQuote from={from} to={to}/>
        :move(from) => <MoveQuote key={to} from={from} to={to}/>
        :divert(journey) => <DiversionQuote journey={journey} to={to}/>
      }
    } else {
      <h3>"{heading(plan.purpose)} to…"</h3>
      <p>"Pick a site on the globe or the map."</p>
      <button on.click={selection.drop_plan()}>"Cancel"</button>
    }
  </section>
}

view CableQuote(from: Site, to: Site) {
  live km = distance(from, to)

  <Confirmation order={some(Order.lay_cable(from, to))} verb="Lay">
    <p>"It's {@km.with_commas()} km, so {share_after(@km) / 10}% of the power will get through."</p>
  </Confirmation>
}

view MoveQuote(from: Site, to: Site) {
  var party: Party? =
    Party.of(min(game.survey.at(from).heads.residents, game.colony.free_beds(to)).clamp(1, 20))

  <Confirmation order={@party.map(people => Order.move(from, to, people))} verb="Send">
    <label>"How many" <input inputmode="numeric" value={edit @party}/></label>
    <p>
      "It costs {money(fare(from, to))} each, and takes {in_months(journey_quarters(from, to))} months."
    </p>
    if @party is some(people) { <WarmthOnArrival order={:move(from, to, people)}/> }
  </Confirmation>
}

view DiversionQuote(journey: Journey, to: Site) {
  live fares = game.colony.roll.travelers(journey).with_noun("fare", "fares")
  live months = in_months(game.colony.arrival_if_diverted(journey, to) - game.colony.now)

  // The fare is for the way between the two destinations, so there's none if they're the same.
  live has_fare = to != journey.to

  <Confirmation order={some(Order.divert(journey, to))} verb="Divert" shows_price={@has_fare}>
    if @has_fare {
      <p>
        "It costs {@fares} of {money(fare(journey.to, to))}, and they'd arrive in {@months} months."
      </p>
    }
    <WarmthOnArrival order={:divert(journey, to)}/>
  </Confirmation>
}

view WarmthOnArrival(order: Order) {
  if warmth_on_arrival(game.colony, order) is some(warmth) {
    <p class.danger={counts_as_cold(warmth)}>"Homes there would get {warmth}% of their power."</p>
  }
}

view Confirmation(order: Order?, verb: Str, children: view(), shows_price: Bool = true) {
  live refusal = if order is some(given) { game.colony.refusal(given) } else { none }

  fn confirm() {
    // The button is disabled whenever the order would be refused.
    game.give(order else return) catch _ { return }
    selection.drop_plan()
  }

  <form on.submit={confirm()}>
    children()
    if @refusal is some(refusal) { <p class="warning" role="status">{refusal.reason()}</p> }
    <div class="pair">
      <button type="button" on.click={selection.drop_plan()}>"Cancel"</button>
      <button class="primary" disabled={order is none or @refusal is not none}>
        if shows_price and order is some(given) {
          "{verb} for {money(game.colony.price(given))}"
        } else {
          {verb}
        }
      </button>
    </div>
  </form>
}
