import ./outlook
import ./views/shelter_card { ShelterCard }
import ./views/water_card { WaterCard }

view Page() {
  <main>
    <h1>{outlook.route.title}</h1>
    <div class="answers"><WaterCard/><ShelterCard/></div>
  </main>
}
