# Handlebar Route Notes

A web page for a cyclist who's riding on someone else's list of bridges, springs and villages. It
learns how the list's rough distances compare with her odometer, and how fast she climbs and
descends. Then it says **what her odometer should read at the next water**, and **which shelter she
can probably reach by her stopping time**. It plans the nights after that, and the water to carry.
It has no server and uses no GPS. The ride is kept in the browser, and after one visit the page
opens without a signal.

It's written in Stet, whose pages are experimental and have been tried mostly in Chromium. Its
estimates are only as good as the notes, so carry spare water.

    stet run --watch    # serves it at http://127.0.0.1:8080
    stet test           # with --scripts, also opens it offline, which needs node and Chromium
    stet prove
    stet release        # writes the site to site/dist

## Using it

It opens on a sample ride, where **Pedal on** takes you through a day. For a real one, choose **Use
my own notes**, and type or paste a line for each landmark:

    Over the plateau
    0 Tash-Bulak village, 2840 m
    9 Willow spring, 3080 m, pipe on the left
    19 Ak-Bel pass, 3620 m
    25 Culvert, down, shelter

**Check the editor's guesses before you ride.** It guesses water and shelter from a few words, and
can be wrong without pointing anything out. `Spring, never drink` counts as water, and
`Road to the village` as both water and shelter.

- **Tap** each landmark that you recognize, and enter your odometer. The first tap starts the ride.
- **Skip** one that you didn't see, and it no longer counts as water or shelter.
- Mark a **Stop**, so that lunch doesn't count against your pace, and press **Ride on** as you set
  off. Pressed late, it makes you seem faster than you are, and the page can't know. So if you've
  already set off, give an **Odometer** reading instead, which leaves that leg untimed. The page
  says so while you're stopped.
- Mark a **Wrong turn** as you turn round, and **Back on the route** where you went wrong. The
  detour is taken to be twice the way back. If you know where you left the route, say that instead.
- If you **ride back** to a landmark, tap it, and say so when you're asked. For one that you've
  missed since your last tap, you're asked that only if a reading had already put you beyond it.
  With no such reading the page can't tell, so mark a **Wrong turn** as you turn round.
- If your **odometer was reset**, say so in the menu. Give what it was reset to, and what it read
  just before, or say that you don't know.
- **Days** shows where each night falls and what to carry. Tick a landmark there to sleep at it,
  and **Rest a day** beside it to stay a second night.
- **Undo** takes back a slip, and the **Log** corrects an older one. The menu edits the notes
  mid-ride, and downloads the notes with your distances for the next rider.

## Limits

- An editor that's left open in one tab overwrites notes that another has saved since.
- A very short first leg can set her pace, and three tiny legs narrow the margins.
- A load is for the plan's night, which may not be at the shelter card's hut. Of two waters at one
  distance, the second has the load.
- Any reading that shows progress ends a rest, even a few steps.
- A double tap on Skip skips two landmarks.
- `Spring, without water` counts as water, and a detail such as `200 m` is always a height.
- Renaming or moving every line of notes with thousands of landmarks takes seconds.

## The days ahead

The **Days** tab plans the rest of a started ride, for 30 days at most. There she sets her start
time, and the liters that she drinks an hour, needs for a dry night and can carry, each from 0 to
50. If her start isn't before her stopping time within a riding day, there's no plan and no load.

Today uses the page's present estimates. Each later day leaves the night's place at her start time,
with the same scale, pace and breaks, and "if slow" counted from that morning. A landmark is in
reach if she arrives by her stopping time even if slow. Skipped and clearly passed landmarks don't
count, and the finish is the last one that does. She's *at* her last match until a reading shows
progress beyond it. If she tapped it this riding day, it's in reach today, at the time of that tap.
A day ends at the first of these that exists, and landmarks at one distance go by the notes' order.

1. The nearest landmark in reach where she has chosen to sleep.
2. The finish, if it's in reach. It has no night.
3. The farthest shelter in reach that she's expected at no earlier than halfway between her start
   and stopping times.
4. The farthest such water.
5. A camp, as far on as she'd get by her stopping time if slow, or where she is once that has gone.

A night is dry unless it's at a landmark with water. Each water before the finish has a **load** to
leave with: her hourly liters for the "if slow" time to the next water, or else the finish, plus
each dry night on the way, rounded up to half a liter. A load above what she can carry is shown in
full, with a warning. A stretch that outlasts the 30 days has none. The water card gives the load
for the water that she's at, or else the next, and the day of a next water that comes after tonight.
The shelter card goes by today alone, and says when its shelter has no water.

While she isn't at a water, the card also gives the liters that she **needs** from her latest
reading to the next water, or else the finish, and how many dry nights they include. They're worked
out as a load is, by the present plan. If they include a dry night, and that water or finish is in
reach today, it also gives the liters to ride there today, and when she'd arrive. There's no figure
without a plan, beyond its 30 days, or at the finish. The page doesn't know what's in her bottles.
Off the route, the figure leaves out her way back, and says so.

She can **rest a day** wherever she has chosen to sleep, but for the finish. The day after she gets
there is then a rest day: one of the 30, at the same place, with no riding. If she's at that
landmark and tapped it on the previous riding day, that's today, until the riding day ends or she's
no longer there. The later days only move on by one, and each water is still listed once, under the
day that she gets there, or today if she's at it.

**A rest where there's no water adds one dry night** to the load before it, and to what she needs.
It has no allowance for its daylight, since her hourly liters are for riding. A rest at a water
changes no load.

Her choices of where to sleep and rest are saved with the ride and cleared with it. Undo takes one
back, and they follow edited notes as skips do. Taking back a choice takes back its rest too.

## The rules that it keeps

These are proved, of the code in site/src/rules. All but the last start from the landmarks as they
were read from the notes. A *match* is a landmark that she has tapped, and a *leg* runs from one
match to the next. A proof says nothing of a call that panics, as on an overflow.

- **Detours add to distance ridden, and never to progress,** if she tells the page of them. From the
  first tap, every turn of the odometer is counted as ridden, exactly once. Nothing that's ridden
  between leaving the route and rejoining it is progress. After a wrong turn, her progress is what
  she rode before turning round, less the way back. "Yes, after a detour" takes the detour out of
  her progress. Neither puts her behind her last match. An odometer reset or Ride on changes no
  distance. (ride.stet, trip.stet)
- **She can ride back to a landmark that she has passed, and that's never progress.** If she had
  matched the landmark, all since then is a detour. If she hadn't, her progress goes back to the
  match before it, and the leg between them teaches nothing. Either way, the time since she matched
  it, or the next landmark that she did match, no longer counts. That's for a landmark at or behind
  her last match. (ride.stet, whole_ride.stet)
- **Nor is riding back to one that she has missed since her last match,** once she says so. Her
  progress then ends no farther on than the page expected that landmark, the rest is a detour, and
  the leg teaches nothing. She's always asked if her latest reading put her beyond it, and the tap's
  is higher. That an earlier reading does as well, and that she's asked at no other time, are only
  tested. (doubt.stet, whole_ride.stet)
- **A landmark that's out of order isn't used on a plain tap.** Matches are always in the route's
  order. A tap is flagged as out of order exactly when it's at or behind a match, and is refused
  unless it's marked as overruling. A match stays as it was through any later entries, until she
  overrules at or behind it. A tap that's in order is accepted, unless the odometer has gone
  backward. (matches.stet, ride.stet, doubt.stet, whole_ride.stet)
- **Skipping a landmark changes no match** and no distance, then or later. Any landmark beyond the
  last match can be skipped, and is recorded as skipped until she taps it. No other is. (ride.stet,
  whole_ride.stet)
- **The ride is its log,** with each entry applied in turn by those rules. An entry is logged
  exactly when the ride accepts it. She can correct a reading or remove an entry exactly when no
  entry would then be refused. The rest of the log stays as it was, with two exceptions. Removing
  the reading before a reset makes that a reset from an unknown reading. Correcting a tap "after a
  detour" gives the detour a new length, and working that out is only tested. (ride.stet,
  journey.stet)
- **Distance that's lost in a new reset never goes into her scale or her pace.** If she doesn't know
  what the odometer read, her place counts as unknown until her next tap. No leg across that reset
  is measured or timed, whatever she enters later, unless she takes that leg back by riding back to
  its start, or to an earlier landmark. (ride.stet, whole_ride.stet)
- **A ride that's carried over to edited notes keeps every match,** with its reading and its time.
  That's checked on every call, and if it fails the ride isn't carried over. Every entry is kept,
  but for the skip of a landmark that isn't found, or is now behind a match that she had already
  made. If the landmarks keep their names, order and direction, a log with no refused entry is
  always kept as it is, unless an unchanged line has moved up or down the list. (journey.stet)
- **An edit never moves a tap, skip, choice or rest to a line with both another name and another
  distance,** whichever way the notes run. A name that's on one line, before and after, is always
  found, unless it has taken another line's distance or given its own to one. Where a name or a
  distance is shared, which line is meant is only tested, on generated edits. The report of an edit
  has exactly the skips, choices and rests that didn't follow their lines. (edits.stet,
  journey.stet)
- **More than 8 hours between readings never goes into her pace.** The time since her last reading
  or Ride on counts as riding only if she has moved, with no stop marked, within 8 hours, and at no
  more than 80 km/h (or mph). If she has moved after more than 8 hours, no leg across that gap is
  timed, with the same exception as for a reset. The pace depends on the timed legs alone, and
  whether a leg counts toward the scale doesn't depend on its time. Working out the speeds from the
  timed legs is only tested. (ride.stet, legs.stet, pace.stet, whole_ride.stet)
- **A slope's speed is a guess, and never faster than usual,** until that slope has been at least
  half of one timed leg, and at least 1 km (or mile) of that leg by her odometer. From then on it
  isn't a guess. How much of a leg has each slope, and the usual speeds, are only tested.
  (pace.stet)
- **The forecast has every landmark after the last match,** in order, with its own water and
  shelter. The way to go is the notes' distance from that match, by her scale, less what she has
  since ridden along the route, and the reading is that much above her last. The scale is what she
  rode over what was noted, in the measured legs, within the limits below. A leg counts just when
  the rules below say so. (forecast.stet, legs.stet, scale.stet)
- **No arrival in the forecast is in the past,** or earlier than a nearer landmark's. During a stop
  or a detour, or over 8 hours after her last reading or Ride on, the times assume that she sets off
  now. "If slow" adds the margin that's given below. Turning distances and speeds into times is only
  tested. (forecast.stet)
- **Of the landmarks in the forecast,** the next water is the first with water that she has neither
  skipped nor clearly passed. The shelter is the last such shelter whose arrival, even if slow, is
  by her stopping time. A landmark isn't clearly passed until she's more than its ± beyond it, which
  is at least 0.2 km (or miles) and is otherwise only tested. A shelter behind her has a roof and
  wasn't skipped, but that it's the nearest, and how far back, is only tested. (advice.stet,
  forecast.stet)
- **The days follow on without gap or overlap, and none has her riding after her stopping time,**
  even if slow. The first leaves from her latest reading, and each later one from the night's place
  at her start time. They go on until the finish, or for as many days as are planned. The finish is
  the last landmark that she has neither skipped nor clearly passed, and the riding time to each
  landmark is the forecast's own. Where each day ends is only tested, even where she has chosen to
  sleep. So are the figures in the Days tab, but for the loads: each day's distance, odometer
  reading and times, and the day that a water is listed under. (way.stet, days.stet)
- **A rest day has no riding, and the next day leaves from the same place.** It's at a landmark
  where she has chosen both to sleep and to rest, and never at the finish. It follows a day that
  brings her there and ends there, or is today if she's there and tapped it yesterday. No two come
  in a row. Telling from her tap which day she arrived, and that the later days keep their ends and
  times, are only tested. (way.stet, days.stet)
- **Leaving each water with its load, and keeping to the plan, she never runs out before the next,**
  or the finish. That's by the plan as it stands when she leaves, and a later plan can add a dry
  night. A load covers her hourly liters for all the "if slow" riding to the next water, and each
  dry night on the way, a rest day's included. It has nothing for a rest day's daylight. It goes by
  the page's own times and the notes' word on water, and she has to carry all of it. Every water in
  the plan has a load if the plan also gets to the next one, or on to the finish. That a load is no
  larger than it need be, the warnings, and whether she's at a water are only tested. (loads.stet)
- **The liters that she's said to need last her to the next water,** or the finish, by the present
  plan and even if slow, in just the same way. Between waters there's always a figure if the plan
  gets that far. The liters to ride there today cover all of that riding, and it's over by her
  stopping time even if slow. The place that's named, the number of nights, the time of arrival,
  and that riding on is offered whenever it should be are only tested. (loads.stet)
- **Choosing where to sleep or rest changes no match, distance, scale or pace.** It leaves the notes
  and the log as they were, and those are worked out from them alone. Taking back a choice takes
  back its rest, and no other. The plan itself is never saved. That the settings change none of them
  is only tested. (journey.stet)
- **What a line rules out is never counted.** If a detail is just `no water`, in any letter case,
  the line isn't read as water, whatever else it says. Otherwise it is, if a detail is just `water`.
  Likewise for `no shelter` and `shelter`. Splitting a line into its details, and making a route of
  the lines, are only tested. (note_line.stet)

These are proved of every handler on the page, by the claims in site/src/app.stet. They rest on
Stet's experimental model of how a page runs.

- **The page overrules a match only on her answer.** An entry that overrules, or rides back to a
  match or behind it, is recorded only from the question about a landmark that's out of order. Which
  of a question's buttons gives which answer is only tested.
- **A new reset is recorded with a reading at that same moment, or else as from an unknown one.**
  That it's the reading that she typed is only tested.
- **Her log is cleared, or left behind by new notes, only after she has said yes** in a dialog.
  Otherwise the ride is saved only by an entry, a correction or removal in the Log, a choice of
  where to sleep or rest, Undo, or notes that it was carried over to. That each of those hands the
  rules what she chose is only tested.
- **Her ride is never carried over to edited notes without a report** of what they drop. That the
  report is shown, and its words, are only tested.

All else is only tested: reading the notes, when a reading is too far off, the time of day, saving,
sharing a ride between tabs, and all that the page shows. So is outlook.stet, which passes each
rule's answer to the next. One test compares the forecast with a pretend rider who knows where she
really is, through generated stops, detours and resets. Another compares the days and the liters
with a slow, plain planner, on generated routes. test/offline.mjs visits the built page once in
Chromium, and opens it again while the server never answers. Then it stops the server, takes notes
and keeps a ride. Adding the page to a home screen hasn't been tried.

These must hold too, and are tested on generated lines of notes, but not proved.

- A line that warns against its water, in the words below, is never offered as water, unless a
  detail says just `water`.
- Water or shelter that a line names, in the words below, is counted, ruled out or pointed out.
- Downloaded notes read back with the same water and shelter, and the same doubts about them. What
  she has ruled out stays ruled out.

## What it decides, where the brief is silent

- **The scale** is all the measured distance over all the noted distance, between a half and double.
  Until 5 km (or miles) of the notes are measured, the rest of that is taken to agree. A leg is
  left out if its length is uncertain, or it's nowhere near the notes: under half or over double,
  with 1 km (or mile) to spare.
- **A misplaced landmark** lengthens one leg and shortens the next. So a leg that's only nowhere
  near the notes still counts, in the scale and the download, if it adjoins one that's measured in
  its own right, and the two together are nearer the notes, in percent, than that one alone. It
  teaches no pace. A leg that's 0 in the notes has no percent, and lets no other in. **The limit is
  that it takes both legs.** The misplaced landmark throws her scale out until she taps the next,
  and stays in it if it was her first tap, or the length of the leg on its other side is uncertain.
  Nor can the page tell it from a wrong tap that happens to offset a true difference in her scale.
- **A hill** is a stretch of 1.5% or more. The usual speeds are 8 km/h up, 15 level and 24 down, and
  a guess is slower if she has been. A leg with a detour in it isn't timed. Nor is one in which she
  seems to have gone at over 80 km/h (or mph), as when she presses Ride on just before her next tap.
- **"Probably"** means even if the going takes 25% longer, or 15% once three legs are timed. That's
  on top of 10 minutes of breaks an hour, which she can change. These margins, and the ± on a
  reading, are rules of thumb.
- **Between readings** she's taken to be riding, but no farther than the next landmark. So a stop
  that isn't marked makes the times too hopeful until that landmark is overdue.
- **After more than 8 hours** since her last reading or Ride on, with no stop marked, the times
  assume that she leaves from that reading now, and the page says so. If her next reading is higher,
  that leg teaches the scale, but no pace. The page can't know when she set off, so the times keep
  slipping until she gives a reading, and an unmarked stop between readings that are 8 hours apart
  or less still counts as riding. A skip or an odometer reset doesn't start the 8 hours again. A
  marked stop can be of any length. If she removes a Stop from the log and leaves its Ride on, that
  leg isn't timed.
- **A tap is also questioned** if it's off from the notes by over 30% of the leg and 1.5 km (or
  miles). A reading that can't be held against the notes is questioned if it's over 30 km (or miles)
  on from the last, at over 60 an hour. A correction in the Log isn't questioned.
- **A reading puts her beyond a landmark** if it's past the one that's expected there by any amount,
  even within the ±. It may be any reading since her last match, so long as she has ridden on from
  it. The question about riding back then takes the place of any other. "Yes, I rode back to it" is
  logged as a tap "after a detour", and corrected as one. What she has already marked as off the
  route isn't counted twice.
- **The reading before a reset** is never assumed. It counts as any reading does, and is refused or
  questioned in the same way. It has its own line in the Log, and one Undo takes back both it and
  the reset. If she doesn't know it, no distance is added, and estimates are called rough until her
  next tap. A reset that was saved without that question takes the place of her last reading.
- **Correcting a tap "after a detour"** makes the detour the new reading's excess over what the
  notes expected there, going by the log before that tap, or nothing if there's no excess. It's
  still a tap after a detour, so its leg teaches nothing. Correcting an earlier reading, or editing
  the notes, leaves the detour's length as it was, until she saves that tap's reading again.
- **Two wrong turns with no tap between them** are removed from the Log latest first.
- **Edited notes** keep her ride if every tap and match can be kept, in order, and otherwise she's
  asked before a new one is started. Lines are compared as they're written, whichever way she rides
  them. A tap, skip, choice or rest stays with a line that's unchanged or renamed in place, and
  otherwise follows its landmark's name. Of several with one name, the second is still the second.
  If one of them is added or deleted, the rest are known by their distances. A deleted landmark's
  skip, choice and rest go with it, and so do those of one that's moved behind an earlier match. A
  notice names each that went, and stays until she dismisses it. Undo brings them back.
- **The page sees only the old notes and the new,** so make edits that could be read in two ways one
  at a time. Deleting a line and adding one of its name is a move, and adding one at its distance is
  a renaming. Exchanging two names moves their landmarks. If a new name takes a line's distance, and
  the old name turns up before the next unchanged line, the landmark has moved along to make room.
  If no line stays put, names come before distances. Where order and distance can't settle it, the
  landmark counts as deleted.
- **Turning the notes round** keeps every skip, choice and rest, though they're now behind her. The
  Log then lists the skips before her first tap.
- **A riding day ends at 3 a.m.,** so at midnight she's still past a stopping time of 6 p.m.
- **In the plan, "where she is"** means her latest reading, and today's distance counts from there.
  Staying at the landmark that she's at is a night there, and so is a camp that falls right on water
  or a shelter. A night at a hut is dry even if another line has water at the same distance.
- **A landmark that she may have passed,** but not clearly, is planned as being at her latest
  reading. If it has water, its load still covers the whole way from where the notes put it.
- **Today's camp** allows for the riding that she's taken to have done since her latest reading, so
  it stays put as she rides toward it, until the next landmark is overdue.
- **She can also choose to sleep where she is,** if she tapped it this riding day. A choice does
  nothing while its landmark is skipped or behind her, or is the finish, and nor does its rest.
- **Last night's choice stays in the list** while she's still there, through the riding day after
  her tap. So she can decide on a rest in the morning, or take one back and tick it again.
- **A rest goes by her latest tap** of its landmark. If she rides back to it and taps it again, that
  is a new arrival, and the rest is the day after. Staying on after a rest doesn't bring another.
- **On a rest day,** the shelter card, the dock and the list of landmarks still give their times as
  if she rode on.
- **The water card** calls day 2 "tomorrow", even after midnight. A water that's overdue is still
  "due now", whichever day the plan gives it.
- **Liters** are kept to the milliliter, rounded up.
- **Water and shelter are guessed cautiously** from English words in a name. A river isn't water,
  and nor is a dry well, unless the line says `water`. A landmark that's just named "Water" counts
  as a spring, and one that's just named "Shelter" as a hut. The editor shows each guess.
- **The guessing knows a few words, and not what a sentence means.** `Stream, good water` isn't
  counted, and `Kudara village, shop closed on Sundays` counts as neither water nor shelter, because
  of "closed". So the editor points out each line that isn't counted as water, though it has the
  word "water" or a word for a spring or a village, and likewise for "shelter", a hut or a village.
  It names each such line and what's in doubt, and gives its advice once: add the detail `water` or
  `shelter` to count it, or `no water` or `no shelter` to rule it out. Until then it stays in the
  route, uncounted. A place or a warning in other words, such as "oasis" or "polluted", isn't
  noticed at all.
- **A download** keeps each landmark's doubts for the next rider. It leaves out a line that couldn't
  be used as a landmark, and that she chose to do without.
- **Spaces don't matter** after a line's distance, whether they're hard, thin or doubled.
- **A warning rules out a line's water,** and leaves its shelter. That's the word "undrinkable", or
  a name or one detail with both a word of "no", "not", "non", "don't" and a word of "water",
  "drink", "drinking", "drinkable", "potable". Case, punctuation and the apostrophe don't matter. A
  detail that's just `water` overrules any warning but a detail that's just `no water`.

## The code

site/src/rules has the rules, with no vars or views. state.stet saves the notes, the log, her
choices and her settings, and outlook.stet works out the rest from them. site/src/views draws it.
rules/whole_ride.stet has only proofs, and proofs/found holds the prover's longer searches.

The log knows each landmark by its position in the route, and the notes are read afresh at each
visit. So a change in which lines are accepted can move the matches of a ride that's already saved.

It uses Stet's look, dialogs, menus, tabs, toasts, icons, file button, code field, data table and
undo. It leaves extra/zoomable, since the panorama follows the rider by itself and needs no hands.
It leaves extra/sortable, since distances set the landmarks' order. The list of landmarks is a
column of large buttons, and the days are cards with their waters inside, so only the log and the
legs use extra/data_table. It leaves the combobox's MultiSelect for choosing where to sleep, since
ticking a row needs no typing.
