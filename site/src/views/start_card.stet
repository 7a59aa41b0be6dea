import icons { Icon }
import ../outlook

// What's known before the first tap.
pub view StartCard() {
  live route = outlook.route
  live waters = @route.landmarks.count(it => it.has_water).with_noun("place", "places")
  live shelters = @route.landmarks.count(it => it.has_shelter).with_noun("shelter", "shelters")

  <section class="answer water" aria-labelledby="start-title">
    <header><h2 id="start-title"><Icon name={icons.flag}/>"Before you set off"</h2></header>
    <p class="place">
      "{outlook.unit.show(@route.end() - @route.start())}, with {@shelters} and {@waters} for water"
    </p>
    <p class="detail">
      "The longest stretch without water is {outlook.unit.show(@route.longest_dry_stretch())}."
    </p>
    <p class="aside">
      "Tap the landmark where you are, and enter your odometer, to get your first estimates."
    </p>
  </section>
}
