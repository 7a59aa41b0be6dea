// A made-up day on a made-up plateau, for trying the page without a bicycle.
import ./entry { Entry, Event, Mark }
import ./journey { Journey }
import ./notes { Notes }
import ./units { Reading, Time, minute }

pub const notes_text = """
  Over the Kara-Tal plateau
  0 Tash-Bulak village, 2840 m, last bread for 60 km
  4 Iron bridge, 2860 m
  9 Willow spring, 3080 m, pipe on the left
  14 Ruined caravanserai, 3330 m
  19 Ak-Bel pass, 3620 m, ibex horns on a pole
  25 Plank bridge, 3380 m, walk it
  28 Cairn spring, 3370 m, easy to miss
  34 Fork by the white lake, 3360 m, keep left
  39 Herders' well, 3390 m, bring your own rope
  44 Road menders' hut, 3560 m
  50 Wind Gate pass, 3910 m
  56 Red bridge, 3600 m
  61 Kyzyl-Suu village, 3340 m, ask for Gulnara
  69 Dry well, 3330 m
  76 Weather station, 3560 m, shelter, water, one spare bunk
  82 Eagle pass, 3830 m
  91 Moss spring, 3390 m
  99 Sary-Tal town, 2950 m, hot showers
  """

// The day's times are minutes after this hour.
pub const first_hour = 8

// The morning's ride, as far as the plank bridge. `dawn` is when the first hour began.
pub fn morning(dawn: Time) -> Journey {
  events = [
    (30, tap(0, 4182_000)),
    (47, tap(1, 4186_300)),
    (89, tap(2, 4191_500)),
    (89, :read(4191_500, :stopped)),
    (105, :rode_on),
    (160, :skipped(3)),
    (190, tap(4, 4202_200)),
    (204, tap(5, 4208_500)),
  ]
  log = events.map(((minutes, event)) => Entry { time: Time(dawn + minutes * minute), event })
  Journey { notes: Notes { text: notes_text }, log }
}

fn tap(landmark: Size, reading: Reading) -> Event { :read(reading, :landmark(landmark, :in_order)) }

// What the rider sees at one moment. It's up to her to tell the page.
pub data Scene { minutes: Int, odometer: Reading, story: Text }

fn scene(minutes: Int, odometer: Reading, story: Str) -> Scene {
  Scene { minutes, odometer, story }
}

pub const scenes: List<Scene> = [
  scene(
    205,
    4208_500,
    "You’re crossing a plateau on a stranger’s notes. Each landmark you tap teaches the page your odometer and your pace.",
  ),
  scene(
    220,
    4212_000,
    "Cairn spring should be here, but there’s nothing but stones. Skip it, and see where the next water is.",
  ),
  scene(
    246,
    4218_100,
    "The track splits beside a white lake. Tap the fork. In this sample, your odometer’s reading is filled in for you.",
  ),
  scene(
    257,
    4220_400,
    "The track dies in the salt. The notes did say to keep left! Mark a wrong turn.",
  ),
  scene(
    269,
    4222_700,
    "Here’s the fork again. Say that you’re back on the route, and see the readings ahead move.",
  ),
  scene(292, 4228_000, "A well, at last. Tap it, and then stop for lunch."),
  scene(345, 4228_000, "Lunch ran long, and the weather station now looks tight. Ride on."),
  scene(390, 4233_300, "A tin hut stands by the road. Tap it."),
  scene(448, 4239_600, "The top of Wind Gate pass. Tap it, and get your jacket on."),
  scene(
    464,
    4246_000,
    "A bridge, but which? Try Plank bridge, among the earlier landmarks, and you’ll be questioned. Then tap Red bridge.",
  ),
  scene(
    478,
    4251_300,
    "Smoke, dogs and a village. Tap it. Is it wise to push on? That’s the end of the sample.",
  ),
]
