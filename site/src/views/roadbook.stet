import widgets/tabs
import ./days { Days }
import ./learned { Legs }
import ./log { Log }
import ./route_list { RouteList }

table Tab   | label: Str {
  landmarks | "Landmarks"
  days      | "Days"
  log       | "Log"
  legs      | "Legs and pace"
}

pub view Roadbook() {
  var selected = Tab.landmarks

  <section class="roadbook">
    <tabs.Tabs
      id="roadbook"
      aria-label="Roadbook"
      items={Tab.all}
      selected={@selected}
      on.select={@selected = value}
    >
      view label(tab) { {tab.label} }
    </tabs.Tabs>
    <tabs.Panel id="roadbook" class="panel" key={@selected}>
      match @selected {
        :landmarks => <RouteList/>
        :days => <Days/>
        :log => <Log/>
        :legs => <Legs/>
      }
    </tabs.Panel>
  </section>
}
