// The tabs at the side of the page.
import widgets/tabs
import ../rules/calendar { whole_years }
import ../state/game
import ../state/selection { Tab }
import ./colony_panel { ColonyPanel }
import ./people_panel { PeoplePanel }
import ./site_panel { SitePanel }

pub view Panel() {
  <aside>
    <tabs.Tabs
      id="panel"
      aria-label="Details"
      items={Tab.all}
      selected={selection.tab}
      on.select={selection.open(value)}
    >
      view label(tab) { {tab.title} }
    </tabs.Tabs>
    <tabs.Panel id="panel">
      match selection.tab {
        :site => <SitePanel site={selection.site}/>
        :colony => <ColonyPanel/>
        :people => <PeoplePanel/>
        :chronicle => <Chronicle/>
      }
    </tabs.Panel>
  </aside>
}

view Chronicle() {
  <ol id="chronicle">
    for i, entry in reverse game.history.chronicle key i {
      <li><small>"Year {whole_years(entry.when)}"</small><span>{entry.text}</span></li>
    }
  </ol>
}
