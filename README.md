# Handlebar Route Notes

This is a web page for a cyclist who's riding on someone else's list of bridges, springs and
villages. You tap the landmarks as you pass them, and it learns how the list's rough distances
compare with your odometer, and how fast you climb and descend. Then it says **what your odometer
should read at the next water**, and **which shelter you can probably reach by your stopping time**.
It also plans the nights after that, and the water to carry.

It has no server and uses no GPS. The ride is kept in the browser, and after one visit the page
opens without a signal. Read its [limits](#limits) before you rely on it.

## How to run it

    stet run --watch    # serves it at http://127.0.0.1:8080
    stet test           # with --scripts, also opens it offline, which needs node and Chromium
    stet prove
    stet release        # writes the site to site/dist

It opens on a sample ride, where **Pedal on** takes you through a day.

### A first ride

Press **Use my own notes**, paste these lines, and press **Use these notes**.

    Over the plateau
    0 Low village
    10 Bridge
    30 Spring
    50 Hut
    120 High village

1. At 9:00 in the morning, press **Start at Low village**, type 500 for your odometer, and save it.
2. At 9:44, press **I’m at Bridge**, type 511, and save it.

Your odometer has counted a tenth more than the notes, so the two cards say:

| Card | Place | Odometer | Time |
|-|-|-|-|
| Next water | Spring | 533.0 | in about 1 h 43 min |
| Shelter by 6:00 PM | Hut | 555.0 | 1:09 PM, or 2:00 PM if slow |

The two readings don't depend on the clock, so you can make both taps at once. The times depend on
when you tap and when you look, and so does the choice of shelter. Early in the morning High village
is in reach, and by mid-afternoon not even Hut is.

### Along the way

- **Skip** a landmark that you didn't see, and it no longer counts as water or shelter.
- Mark a **Stop**, so that lunch doesn't count against your pace, and press **Ride on** as you set
  off.
- Mark a **Wrong turn** as you turn round, and **Back on the route** where you went wrong. If you
  know where you left the route, say that instead.
- If you ride back to a landmark, tap it, and say so when you're asked.
- **Days** shows where each night falls and what to carry. Tick a landmark there to sleep at it, and
  **Rest a day** beside it to stay a second night.
- **Undo** takes back a slip, and the **Log** corrects an older one.
- Use the menu to say that your odometer was reset, to edit the notes mid-ride, or to download them
  with your distances for the next rider.

### Limits

- The estimates are only as good as the notes, and the margins are rules of thumb. The page doesn't
  know what's in your bottles, so carry spare water.
- Water and shelter are guessed from a few English words, so check the editor's guesses before you
  ride. `Spring, never drink` and `Spring, without water` count as water, `Road to the village`
  counts as both water and shelter, and words such as "oasis" and "polluted" aren't noticed. A
  detail such as `200 m` is always a height.
- A load is for the plan's night, which may not be at the shelter card's hut, and a later plan can
  add a dry night. It has nothing for a rest day's daylight. Of two waters at one distance, the
  second has the load.
- A very short first leg can set your pace, and three tiny legs narrow the margins.
- An unmarked stop counts as riding if your readings are 8 hours apart or less. A late **Ride on**
  makes you seem faster, so if you've already set off, give an **Odometer** reading instead.
- A misplaced landmark throws your scale out until you tap the next. Its error stays if it was your
  first tap, or the leg on its other side is of uncertain length. A wrong tap can pass for one.
- The page can't tell that you rode back to a missed landmark unless a reading had put you beyond
  it. With no such reading, mark a **Wrong turn** as you turn round.
- Any reading that shows progress ends a rest, even a few steps.
- A double tap on **Skip** skips two landmarks.
- Some edits of the notes can be read in two ways, so make them one at a time. Renaming or moving
  every line of notes with thousands of landmarks takes seconds.
- An editor that's left open in one tab overwrites notes that another has saved since.
- The page is written in Stet, whose pages are experimental and have been tried mostly in Chromium.
  Adding it to a home screen hasn't been tried.

## What is proved, and what is only tested

A *match* is a landmark that you've tapped, and a *leg* runs from one match to the next. Your
*progress* is your distance along the route. The proofs start from the landmarks as they were read.
They cover every input, but say nothing of a call that panics, as on an overflow. Those about the
page's buttons rest on Stet's experimental model of how a page runs.

SPEC.md's three rules are proved.

1. **Detours add to distance ridden, and never to progress,** if you tell the page of them. From the
   first tap, every turn of the odometer is counted as ridden, exactly once. Nothing that you ride
   off the route is progress, and nor is riding back to a landmark, once you say so.
2. **A landmark that would put the route out of order is questioned before use.** That's any at or
   behind a match, and a plain tap of one is refused. Matches are always in the route's order, and a
   tap changes or drops one only on your answer to that question. Which button gives which answer is
   only tested.
3. **Skipping a landmark changes no match** and no distance, then or later. Any landmark beyond your
   last match can be skipped, and stays skipped until you tap it.

These are proved too.

- **The ride is its log,** with each entry applied in turn. What an entry does to your progress and
  your riding time follows the rules below. You can correct or remove one exactly when no entry
  would then be refused. Working out the length of a detour that you didn't mark is only tested.
- **You're asked whether you rode back to a missed landmark** whenever your latest reading put you
  beyond it and the tap's is higher. That an earlier reading does as well, and that you're asked at
  no other time, are only tested.
- **No leg across a reset from an unknown reading goes into your scale or your pace,** and no leg in
  which you moved after over 8 hours without a reading or Ride on goes into your pace. That holds
  whatever you enter later, unless you take the leg back by riding back to its start or earlier. The
  page records every new reset either as unknown or with a reading at that moment.
- **The scale, the legs that count, and when a speed is a guess follow the rules below.** The pace
  depends on the timed legs alone, and a guess is never faster than usual. Working out the speeds,
  and how much of a leg has each slope, is only tested.
- **The forecast has every landmark after your last match,** in order. The way to each is the notes'
  distance from that match, by your scale, less your progress since, and its reading is that much
  above your last. No arrival is in the past, or before a nearer one. What "if slow" adds, and when
  the times assume that you set off now, follow the rules below. Turning distances and speeds into
  times is only tested.
- **The next water is the first that you've neither skipped nor clearly passed,** and the shelter is
  the last such one that you'd reach by your stopping time even if slow. You've clearly passed a
  landmark when you're more than its ± beyond it. That's at least 0.2 km, and is otherwise only
  tested. A shelter behind you has a roof and wasn't skipped, but that it's the nearest, and how far
  back, is only tested.
- **The days follow on without gap or overlap, and none has you riding after your stopping time,**
  even if slow. They go on until the finish, or for as many days as are planned. A rest day has no
  riding, follows your arrival where you chose to rest, and never follows another. Where each day
  ends, its distance, reading and times, the day that a water is listed under, and telling from your
  tap which day you arrived are only tested.
- **If you leave each water with its load and keep to that plan, you never run out before the
  next,** or the finish, by the page's own times and the notes' word on water. The liters that
  you're said to need between waters last in the same way, and each figure is always given if the
  plan gets that far. The liters to ride there today cover all of that riding, which is over by your
  stopping time. That a load is no larger than it need be, the warnings, whether you're at a water,
  when riding on is offered, and the place, nights and time that the card names are only tested.
- **Choosing where to sleep or rest changes no match, distance, scale or pace.** That your settings
  change none of them is only tested.
- **Edited notes never move a tap, skip, choice or rest to a line with both another name and another
  distance.** A name that's on one line, before and after, is always followed, unless it has taken
  another line's distance or given its own to one. That every match is kept, with its reading and
  its time, is checked on every edit. Every other entry is kept but for a dropped skip, and the
  report has exactly the skips, choices and rests that were dropped. If the names keep their order
  and direction, and no unchanged line has moved up or down, a log with no refused entry is kept
  whole. Which line is meant where a name or a distance is shared is only tested.
- **Your log is cleared, or left behind by new notes, only after you've said yes** in a dialog.
  Otherwise your ride is saved only by an entry, a change in the Log, a choice of where to sleep or
  rest, Undo, or edited notes with their report.
- **A detail that's just `no water` always rules a line's water out,** and short of that, one that's
  just `water` always counts. The same goes for shelter, and letter case doesn't matter. Splitting a
  line into its details is only tested.

Everything else is only tested. That includes the rest of reading and downloading the notes, when a
reading is too far off, the time of day, saving, sharing a ride between tabs, and all that the page
shows. It also includes the code that hands each rule your input and the other rules' answers.

One test follows the first ride above. Others use generated lines of notes and edits, compare the
forecast with a pretend rider who knows where she really is, and compare the days and the liters
with a slow, plain planner. A script opens the built page in Chromium and rides with no server.

## The remaining rules

With an odometer in miles, each figure that's given here in kilometers is that many miles, but for
the usual speeds, which are converted.

### Reading the notes

- Each landmark has a line with its distance, its name, and any details after commas, as in
  `19 Ak-Bel pass, 3620 m` or `25 Culvert, down, shelter`. Spaces after the distance don't matter,
  whether they're hard, thin or doubled. A stretch of 1.5% or more is a hill.
- Springs, wells and villages count as water, and huts, inns and villages as shelter. A landmark
  that's named just "Water" or "Shelter" counts too. The guess is cautious, so a river or a dry well
  isn't water, and `Kudara village, shop closed on Sundays` is neither.
- A warning rules out a line's water and leaves its shelter, unless a detail is just `water`. A
  warning is the word "undrinkable", or a name or one detail that has both "no", "not", "non" or
  "don't" and "water", "drink", "drinking", "drinkable" or "potable". Case, punctuation and the
  apostrophe don't matter.
- The editor shows each guess, and points out any line that names water or shelter but neither
  counts as that nor rules it out, such as `Stream, good water`. The line stays in the route,
  uncounted, until you add a detail that settles it.
- A download reads back with the same water, shelter and doubts. It leaves out any line that
  couldn't be used as a landmark.

### Taps and detours

- Your first tap starts the ride. A tap that's in order is accepted unless the odometer has gone
  backward.
- A tap is questioned if it's off from the notes by over 30% of the leg and over 1.5 km. A reading
  that can't be held against the notes is questioned if it's over 30 km on from the last, at over
  60 km/h.
- After a wrong turn, your progress is what you rode before turning round, less the way back. "Yes,
  after a detour" takes the tap's excess over the expected reading out of your progress, without
  counting twice what you had marked as off the route. Neither puts you behind your last match.
- If you say that you were wrong before, the matches at and beyond that landmark go.
- If you ride back to a match, all that you've ridden since is a detour. If it's an untapped
  landmark behind a match, your progress goes back to the match before it, and the leg between them
  teaches nothing. Either way, the time since you matched it, or the next one, no longer counts.
- If you ride on from any reading since your last match that was beyond a landmark, even within its
  ±, and then tap it, you're asked whether you rode back. That takes the place of any other
  question, and your yes is logged as a tap after a detour.

### Resets and corrections

- When the odometer is reset, you give what it read just before, or say that you don't know. That
  reading is checked and counted as any other is, and has its own line in the Log. One Undo takes
  back both it and the reset.
- If you don't know it, or later remove it, no distance is added, and estimates are called rough
  until your next tap. A reset that was saved before the page asked takes the place of your last
  reading.
- A correction in the Log isn't questioned, and changes only its own entry. Correcting a tap after a
  detour works out the excess again, from the log before that tap, and nothing else does.
- Two wrong turns with no tap between them are removed latest first.

### Scale and pace

- Your scale is all the measured distance over all the noted distance, between a half and double.
  Until 5 km of the notes are measured, the rest of those 5 km is taken to agree.
- A leg isn't measured if its length is uncertain, as it is for a tap after a detour. Nor is it if
  it's under half or over double the notes, with 1 km to spare.
- A misplaced landmark lengthens one leg and shortens the next. So a leg that's only too far off
  still counts, in the scale and the download, if the one beside it is measured in its own right,
  and the two together are nearer the notes, in percent, than that one alone. A leg that's 0 in the
  notes lets no other in.
- Only a leg that's measured in its own right is timed. It isn't timed if it has a detour in it, or
  a Ride on whose Stop you've removed. Nor is it if the odometer moved during a stop, after over
  8 hours without a reading or Ride on, or at over 80 km/h, or if the leg averaged under 1.5 km/h.
- A slope's speed is a guess until that slope has been at least half of one timed leg, and at least
  1 km of it. The usual speeds are 8 km/h up, 15 level and 24 down, and a guess is slower if you've
  been.

### Arrival times

- The times allow 10 minutes of breaks an hour, which you can change. "If slow" adds 25% to that, or
  15% once three legs are timed, and "probably" means even if slow.
- Between readings you're taken to be riding, but no farther than the next landmark.
- During a stop of any length, on a detour, or over 8 hours after your last reading or Ride on, the
  times assume that you set off now. A skip or a reset doesn't start those 8 hours again.
- A riding day ends at 3 a.m., so at midnight you're still past a stopping time of 6 p.m.
- The shelter card, the dock and the list of landmarks give their times as if you rode on today,
  even on a rest day. The shelter card says when its shelter has no water.

### The days ahead

The **Days** tab plans the rest of a started ride, for 30 days at most, and gives no plan or load
unless your start time is before your stopping time within a riding day. Today leaves from your
latest reading, on the page's present estimates. Each later day leaves the night's place at your
start time, with the same scale, pace and breaks, and "if slow" counted from that morning.

A landmark is *in reach* if you'd arrive by your stopping time even if slow. Skipped and clearly
passed landmarks don't count, and the *finish* is the last one that does. One that you may have
passed, but not clearly, is planned as being at your latest reading. You're *at* your last match
until a reading shows progress beyond it. If you tapped it this riding day, it's in reach today, at
the time of that tap.

A day ends at the first of these that exists, and landmarks at one distance go by the notes' order.

1. It ends at the nearest landmark in reach where you've chosen to sleep.
2. It ends at the finish, which has no night, if that's in reach.
3. It ends at the farthest shelter in reach that you're expected at no earlier than halfway between
   your start and stopping times.
4. It ends at the farthest such water.
5. It ends at a camp, as far on as you'd get by your stopping time if slow, or where you are once
   that has gone. A camp that falls right on water or a shelter is a night there. Today's camp stays
   put as you ride toward it, until the next landmark is overdue.

### Choices and rests

- You can choose to sleep at a landmark ahead, or where you are if you tapped it this riding day.
  Last night's choice stays in the list while you're still there, through the riding day after your
  tap, so you can decide on a rest in the morning.
- You can rest a day wherever you've chosen to sleep. The day after you get there is then one of the
  30, and the later days move on by one. If you're there and your latest tap of it was on the
  previous riding day, the rest is today. Riding back and tapping it again is a new arrival.
- A choice and its rest do nothing while their landmark is skipped or behind you, or is the finish.
- Choices and rests are saved with the ride and cleared with it. Taking back a choice takes back its
  rest too.

### Water to carry

- You set the liters that you drink an hour, need for a dry night and can carry, each from 0 to 50.
  They're kept to the milliliter, rounded up.
- A night is dry unless it's at a landmark whose own line has water. A rest where there's no water
  adds one more dry night.
- Each water before the finish has a *load* to leave with. That's your hourly liters for the "if
  slow" time to the next water, or else the finish, plus each dry night on the way, rounded up to
  half a liter. If you may have passed the water, its load still covers the whole way from it.
- A load above what you can carry is shown in full, with a warning. A stretch that outlasts the
  30 days has none. Each water is listed once, under the day that you get there, or today if you're
  at it.
- The water card gives the load for the water that you're at, or else the next. It gives the day of
  a next water that comes after tonight, and calls day 2 "tomorrow" even after midnight. A water
  that's overdue is "due now", whatever the plan says.
- Between waters, the card also gives the liters that you need from your latest reading, worked out
  as a load is, and their dry nights. If there's a dry night, but that water or the finish is in
  reach today, it gives the liters to ride there today too, and when you'd arrive. Off the route, it
  leaves out your way back, and says so. There's no figure at the finish.

### Editing the notes

- Edited notes keep your ride if every tap and match can be kept, in order. Otherwise you're asked
  before a new one is started.
- Lines are compared as they're written, whichever way you ride them. A tap, skip, choice or rest
  stays with a line that's unchanged or renamed in place, and otherwise follows its landmark's name.
  If no line stays put, names come before distances.
- Of several lines with one name, the second is still the second. If one of them is added or
  deleted, the rest are known by their distances.
- Deleting a line and adding one of its name is a move, and adding one at its distance is a
  renaming. Exchanging two names moves their landmarks. If a new name takes a line's distance, and
  the old name turns up before the next unchanged line, the landmark has moved along to make room.
  Where order and distance can't settle it, the landmark counts as deleted.
- A landmark's skip, choice and rest are dropped if it's deleted, or moved behind an earlier match.
  A notice names each that went, and stays until you dismiss it. Undo brings them back.
- Turning the notes round drops none of them, though they're now behind you. The Log then lists the
  skips before your first tap.

## The code

In site/src, state.stet saves the notes, the log, the choices and the settings. outlook.stet works
out everything else from them, the plan included, and views/ draws it. rules/ has the rules with
their claims, and no vars or views. Of those, ride_spec.stet and whole_ride.stet only state what's
proved of a ride. The claims about the page's buttons are in app.stet, and the page tests share
page_helpers.tests. The folder proofs/found holds the prover's longer searches.

The log knows each landmark by its position in the route, and the notes are read afresh at each
visit. So a change in which lines are accepted can move the matches of a ride that's already saved.

The page uses Stet's look, dialogs, menus, tabs, toasts, icons, file button, code field, data table
and undo. It leaves extra/zoomable, since the panorama follows the rider by itself and needs no
hands. It leaves extra/sortable, since distances set the landmarks' order. The list of landmarks is
a column of large buttons, and the days are cards with their waters inside, so only the log and the
legs use extra/data_table. It leaves the combobox's MultiSelect for choosing where to sleep, since
ticking a row needs no typing.
