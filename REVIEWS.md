# Reviews

Bugs 1 to 6 below have since been fixed, and bug 7 is still open. Three of the questions are
settled in README.md: what she needs between waters, a dry rest day's daylight, and being told when
an edit drops a choice.

## 2027-01-09, of commit 9dbe444

I read all the rules, state and views, and tried the page through page tests and as built, in
Chromium. I tried riding slowly, riding back, rests at wet and dry places, leaving a rest, edited
notes, odd wording, a file with a byte-order mark and CRLF, and 30 days over a change of clocks.
These went well: replacing or clearing a ride and getting it back by Undo, full storage (it warns),
a few random sessions, and 4,800 landmarks in 200 KB (1 to 4 s a step, and under 0.5 s with 500).

Below, breaks are 0 and the other settings are as they first come, unless it says otherwise. "The
crossing" is `0 Village`, `30 Spring`, `70 Hut`, `100 Well`, `160 Pump`, `200 Cairn`, `310 Fountain`
and `340 Town`, with Village tapped at 1000 at 9:00 and Spring at 1030 at 11:00.

### Bugs, worst first

**1. Riding a little slowly gets her a dry night that she has no water for, with no warning.**

- Input: `0 Village`, `55 Hut`, `100 Well`, `150 Town`. She taps Village at 1000 at 9:00. Today ends
  at Well, and she's told to leave Village with 4.5 liters. Hut is due at 12:40, or 13:35 if slow.
  She taps Hut at 1055 at 13:05.
- Right: she took the load, followed the plan and was well within "if slow", so by README.md she
  never runs out before Well. Well is still in reach, at 17:15 if slow. She mustn't be told to sleep
  dry on that load without a warning.
- Seen: today now ends at Hut, "Dry", and Well is "tomorrow at 11:20 AM". That takes about 6.7
  liters from Village, and she has about 2.5 left for a night of 3 and the morning's ride. The only
  load shown is Well's, and nothing says that she's short. Both plans follow the five rules for
  ending a day, so here those rules and the promise about water disagree.

**2. Riding back to a landmark that she has just missed counts as progress, and spoils her scale.**

- Input: `0 Village`, `10 Bridge`, `20 Cairn`, `40 Spring`, `100 Well`. She taps Village at 100 at
  9:00, Bridge at 110 at 9:40 and Cairn at 120 at 10:20. At 11:50 she gives a reading of 142.5, and
  is told "You may have passed Spring, about 2.5 km back". She rides back, and taps Spring at 145 at
  12:00.
- Right: README.md says to tap it "and say so when you're asked", and that she can ride back to any
  landmark that she has passed. By SPEC.md a detour is never progress. So she's asked, and then has
  40 km on the route and 5 of detours, her scale stays at 0.0%, and Well is at 205.0.
- Seen: she isn't asked. The Log has 45.0 km on the route and no detour, her scale is +12.5%, and
  Well is at 212.5 ± 3.7, so she'd pass that one too before she looked for it. It's the same for a
  shelter. On the crossing, with a stopping time of 15:00, a reading of 1075 at 14:00 gives "Behind
  you: Hut, 5.0 km back". Tapping Hut at 1080 then gives +14.3%, and Well at 1114.3 for 1110.0.

**3. An edit of the notes can move her match to another landmark, without asking.**

- Input: on the crossing, in one edit, she changes `30 Spring` to the two lines `30 Bridge` and
  `33 Spring`, and deletes `200 Cairn`.
- Right: her tap stays with Spring, or she's asked. By README.md a tap follows its landmark's name,
  and there's just one Spring, before and after. It does stay with Spring if Cairn isn't deleted.
- Seen: the Log says "Matched Bridge", which she never tapped. The spring that she's at is given as
  the next water, 3.0 km on, at 1033.0.

### For the owner to decide

Each of these was seen. They follow README.md as it's written, but could hurt a rider.

- **Should a few steps end a rest?** On the crossing she chooses to sleep and rest at Spring, and
  marks a Stop at 1030.1, where she pitches her tent. The night, the rest day and Spring's load all
  go without a word. The card now gives Well's 2.5 liters, though riding on from Spring takes 6.0.
  With `30 Guesthouse` and `30 Pump`, tapping Pump at the same reading ends a rest at Guesthouse.
- **Should she be told what she needs between waters?** If she ticks a rest at Hut once she's there,
  the plan has two dry nights, her load allowed for one, and nothing warns her. README.md's question
  about a dry rest day's daylight is also still open.
- **Should she be told when an edit drops a choice?** With a rest at Hut, changing `70 Hut` to
  `72 Stone hut` drops the choice and the rest. Spring's load falls from 9.0 to 6.0.
- **Is she still at a landmark after rejoining "Somewhere else"?** On a rest day at Spring she marks
  a Wrong turn at 1060, and rejoins somewhere else at 1065. Today is still a rest day at Spring,
  with "Water". The plan is called rough.
- **Should she be able to rest where the plan put her?** If she sleeps at Hut without having ticked
  it, Hut isn't in the list the next morning, so she can't plan a rest there.
- **Should a night that she has chosen stop "due now"?** With `30 Spring` and `60 Well`, and a rest
  at Spring but no Stop, the water card says three hours later that Well is "due now".
- **Should more guesses be pointed out?** `Spring, never drink`, `Spring, polluted` and
  `Spring, water, no water.` (with the full stop) count as water. `Hut, no roof` and
  `Village, no water or shelter` count as shelter. None of those guesses is pointed out.
  `10 Mi Casa hostel` is read as "Casa hostel", at 10 miles.

### What's called proved

In a scratch copy I planted five slips, and the claims of the changed code still passed. They
doubled the days' distances, gave the slow arrival as the expected one, never ended a day where she
had chosen, listed every water under today, and cleared her choices on a correction. README.md now
says where those proofs stop, and where bugs 1 to 3 fall outside them.

## 2027-01-09, a second look, of commit c39016b

I read the rules, state and views, and drove the built page in Chromium at phone sizes, where the
first review hadn't looked: notes from the other end, landmarks that share a name, misplaced
landmarks, very short legs, two tabs and double taps. These went well: a reset during a wrong turn,
changing the odometer's unit mid-ride, overruling a wrong tap, a clock that jumps back, clock
changes at 3 a.m. and at midnight, a saved ride that's cut short (it says so), the Log's pages under
Undo, the largest distances, and 600 random scraps of notes. A double tap on Save doesn't answer the
question that takes its place.

The settings and "the crossing" are as above, and the bugs are numbered on from there. The code is
unchanged, so bugs 1 to 3 are still open. I didn't check README.md's proved rules again.

### Bugs, worst first

**4. With notes from the other end, her match jumps to another landmark of its name, unasked.**

- Input: `0 Village`, `10 Spring`, `80 Spring`, `90 Hut` and `100 Town`. She's at the spring at 80,
  heading for Village, and taps it at 1000. Seeing that the list runs the wrong way, she edits the
  notes and ticks "They were written coming the other way". She changes no line.
- Right: she's still at that spring, or she's asked. The next water is 70 km on, at 1070.0, and she
  leaves with 3.0 liters. That's what the page says if her spring is named `Cold spring`.
  README.md's "the second is still the second" can't mean the second from the opposite end.
- Seen: her match is now at the other spring. The next water is Village, 10.0 km on, and she's told
  to leave with **0.5 liters**, for a dry stretch of 70 km.
- It also happens when she adds or deletes the last line of notes that are already reversed, though
  README.md says that the rest are then "known by their distances", and she has changed none:
  - With `0 Town`, `70 Spring`, `80 Bridge` and `90 Spring`, she taps the spring at 90, at 1000, and
    adds `105 Spring`. Her match moves to the new line. The next water is given at 1015.0, where
    there's none, and the real one at 1035.0 for 1020.0. Written forward, that edit keeps her match.
  - With `0 Town`, `60 Spring`, `85 Bridge` and `100 Spring`, she taps Bridge and skips the spring
    at 60. She deletes `100 Spring`, which is behind her. Her skip is gone from the Log, and the
    skipped spring is the next water again.

**5. One misplaced landmark can throw her scale out by a third, though her odometer agrees.**

- Input: `0 Village`, `20 Bridge`, `30 Cairn`, `60 Spring` and `120 Well`. The bridge is really at
  26.5. She taps Village at 1000 at 9:00, Bridge at 1026.5 at 10:46 and Cairn at 1030 at 11:00. To
  both questions she answers, truly, "Yes, the notes are off".
- Right: she has ridden 30.0 km for a noted 30, so her scale is 0.0%, and Spring is at 1060.0. The
  page says just that if she taps Bridge at 1026.0. The menu downloads "the notes with my
  distances", so Cairn is at 30.0 there.
- Seen: her scale is +32.5%, and Spring is at **1069.8 ± 4.2**, so she's 5.6 km past it before she
  starts to look. Village is "39.8 km back". The download has Cairn at 39.8, Spring at 79.5 and Well
  at 159.0, which is worse than the notes that she borrowed. README.md does let a leg be left out if
  it's "nowhere near the notes", so its rule for the scale may need to change too.

**6. Renaming a landmark in place, to a name that another has, loses its skip or its choice.**

- Input: `0 Village`, `20 Spring`, `45 Sprng, water`, `110 Well` and `150 Town`. She taps Village at
  1000 at 9:00 and Spring at 1020 at 10:20, and skips Sprng. She's to leave with 4.0 liters, for
  Well. Then she mends the typo, to `45 Spring, water`, and changes nothing else.
- Right: by README.md a skip "stays with a landmark that's renamed in place", and both order and
  distance say which this is. It does stay if the new name is `Cold spring`.
- Seen: the skip is gone from the Log, without a word. That spring is the next water again, and her
  load falls to **1.5 liters**. Likewise, mending `70 Hutt, shelter` to `70 Hut, shelter`, in notes
  with another Hut, drops her choice and her rest there. If she has tapped `10 Brige`, in notes with
  another Bridge, she can't mend it without "Start a new ride".

**7. An editor that was left open in one tab wipes out the notes that another has saved since.**

- Input: on the crossing, just after tapping Village, she opens the editor in one tab. In a second
  she changes `30 Spring` to `30 Spring, no water` and saves it, and is told to leave with 7.5
  liters. Back in the first, she renames Cairn and presses "Use these notes".
- Right: she's warned or asked, as she is when any other change meets one from another tab, or else
  both edits are kept.
- Seen: `no water` is gone in both tabs, and neither says so. The dry spring is the next water, and
  her load is 1.5 liters. Undo in the first tab brings it back, if she notices before a reload.

### For the owner to decide

Each of these was seen, and follows README.md as it's written.

- **Should the first few hundred meters set her pace?** Tapping Village and then `0.3 Bridge` ten
  minutes later makes the level 1.8 km/h. A ride of 100 km becomes eight days, with a load of 39.5
  liters. The other way, `1 Bridge` two minutes after a late first tap makes it 30 km/h, and an inn
  189 km on is "Probably in reach".
- **Should tiny legs narrow the margins?** After taps at 0.2, 0.5 and 0.8 km, a spring at 80 km goes
  from ± 8.2 to ± 2.6, and "if slow" from 25% to 15%, while every speed is still a guess. If her
  odometer counts 5% more, she's then told that she may have passed it, 1 km before she gets there.
- **Should the load allow for the shelter card's night?** With `0 Village`, `50 Hut`, `100 Well` and
  `200 Town`, at Village at 9:00, one card gives Hut as her shelter and the other says to leave with
  4.5 liters. That's for the plan's night at Well. A night at Hut takes 7.5.
- **Should a way back that passes her last match be questioned?** She taps a bridge at 1010, turns
  round at 1012 and is back on the route at 1020, 6 km short of the bridge. The page puts her at the
  bridge, with the usual ±, and doesn't call its estimates rough.
- **Should a double tap on Skip count twice?** Two touches 0.15 s apart skipped Bridge, and then the
  Spring that had taken its place.
- **Should two waters at one distance share a load?** With `0 Village`, `0 Pump` and `100 Well`, the
  card says "Leave Village with 0.0 liters".
- **Should more readings of a line be pointed out?** `Spring, water: none`, `Spring, without water`,
  `Spring, isn’t drinkable` and `Well-marked cairn` count as water. In `Spring, on the left, 200 m`
  the 200 m is taken as its height, so at 3,800 m the road to it is downhill, and the load is less.
