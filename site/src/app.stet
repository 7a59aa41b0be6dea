import widgets/toasts
import ./entering
import ./outlook
import ./views/dock { Dock }
import ./views/panorama { Panorama }
import ./views/reading_sheet { ReadingSheet }
import ./views/route_list { RouteList }
import ./views/shelter_card { ShelterCard }
import ./views/top_bar { TopBar }
import ./views/water_card { WaterCard }

view Page() {
  <div class="page">
    <TopBar/>
    <Riding/>
    if entering.asked is some(mark) { <ReadingSheet asked={mark}/> }
    <toasts.ToastList/>
  </div>
}

view Riding() {
  <main class="riding">
    <div class="overview">
      if outlook.ride.has_started() {
        <div class="answers"><WaterCard/><ShelterCard/></div>
      }
      <Panorama/>
    </div>
    <Dock/>
    <section class="roadbook"><RouteList/></section>
  </main>
}
