import widgets/toasts
import ./entering
import ./outlook
import ./state
import ./views/reading_sheet { ReadingSheet }
import ./views/route_list { RouteList }
import ./views/shelter_card { ShelterCard }
import ./views/water_card { WaterCard }

view Page() {
  <main>
    <h1>{outlook.route.title}</h1>
    <button disabled={not state.can_undo} on.click={state.undo_change()}>"Undo"</button>
    <div class="answers"><WaterCard/><ShelterCard/></div>
    <RouteList/>
    if entering.asked is some(mark) { <ReadingSheet asked={mark}/> }
    <toasts.ToastList/>
  </main>
}
