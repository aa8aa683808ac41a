// The roll of colonists, by name.
import fields
import extra/data_table { column }
import ../rules/colonist { Colonist }
import ../rules/names { name_of }
import ../rules/roll { founders }
import ../state/game

data PersonRow { id: Int, name: Text, age: Int, home: Text, health: Text }

PersonRow is fields.Fields

fn person_row(person: Colonist) -> PersonRow {
  home = match person.place {
    :settled(site) => "{site.title}"
    :moving(journey) => "To {journey.to.title}"
  }

  health = if person.chill > 0 { "Chilled" } else { "Well" }
  PersonRow {
    id: person.id,
    name: name_of(person.id),
    age: person.age(game.colony.now),
    home,
    health,
  }
}

pub view PeoplePanel() {
  live rows = game.colony.roll.people.map(person => person_row(person))
  live columns = [
    column("name", "Name"),
    column("age", "Age", numeric: true),
    column("home", "Home"),
    column("health", "Health"),
  ]
  live table = data_table.table(@rows, row => "{row.id}", @columns)

  <div class="stack">
    <Tally/>
    <data_table.Search table={@table} label="Find a colonist"/>
    <data_table.Table table={@table} label="Colonists" empty="Nobody is left." cards={false}/>
    <data_table.Footer table={@table}/>
  </div>
}

pub view Tally() {
  live roll = game.colony.roll

  <p class="tally">
    "{founders} landed, {(Int(@roll.ever_lived) - founders).with_commas()} born, "
    "{@roll.died_old.with_commas()} died old, {@roll.froze.with_commas()} froze."
  </p>
}
