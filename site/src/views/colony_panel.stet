// The whole colony at a glance: its convoys, where its power goes, and each site it has built on.
import fields
import extra/data_table { column }
import ../rules/cold { counts_as_cold }
import ../rules/sites { Site }
import ../state/game
import ../state/selection
import ../words { kilowatts }
import ./convoys { Convoys }

data SiteRow { site: Site, people: Int, made: Int, warmth: Int, income: Int, ice: Int }

SiteRow is fields.Fields

fn site_row(site: Site) -> SiteRow {
  reading = game.day.at(site)
  SiteRow {
    site,
    people: game.survey.at(site).heads.residents,
    made: reading.made,
    warmth: reading.warmth,
    income: reading.yearly_income(),
    ice: game.colony.ice.at(site).left,
  }
}

pub view ColonyPanel() {
  live rows = Site.all.filter(site => game.survey.at(site).is_built()).map(site => site_row(site))
  live columns = [
    column("site", "Site"),
    column("people", "People", numeric: true),
    column("made", "kW", numeric: true),
    column("warmth", "Warm", numeric: true),
    column("income", "¢/yr", numeric: true),
    column("ice", "Ice", numeric: true),
  ]
  live table = data_table.table(@rows, row => row.site.name, @columns, default_sort: "-people")

  <div class="stack">
    <Convoys/>
    <PowerBudget/>
    <data_table.Table table={@table} label="Sites" cards={false}>
      view cell(row, field) {
        match field {
          "site" => <button class="link" on.click={selection.pick_and_face(row.site)}>
            {row.site.title}
          </button>
          "warmth" if row.people == 0 => "–"
          "warmth" => <span class.danger={counts_as_cold(row.warmth)}>"{row.warmth}%"</span>
          "made" => "{row.made.with_commas()}"
          "income" => "{row.income.with_commas()}"
          "ice" => "{row.ice.with_commas()}"
          else => "{@table.cell_text(row, field)}"
        }
      }
    </data_table.Table>
  </div>
}

view PowerBudget() {
  live budget = game.day.budget
  live shares: List<(Text, Int)> = [
    ("Homes", @budget.homes),
    ("Mines", @budget.mines),
    ("Lost in cables", @budget.lost),
    ("Unused", @budget.unused),
  ]

  <section id="budget">
    <h2>"Where the power goes"</h2>
    <div class="bar">
      for (name, power) in @shares key name { <span style.flex-grow="{power}"></span> }
    </div>
    <dl>
      for (name, power) in @shares key name {
        <div><dt>{name}</dt><dd>{kilowatts(power)}</dd></div>
      }
    </dl>
  </section>
}
