# Reviews

## 2027-01-09, of commit 9dbe444

I read all the rules, state and views, and tried the page through page tests and as built, in
Chromium. I tried riding slowly, riding back, rests at wet and dry places, leaving a rest, edited
notes, odd wording, a file with a byte-order mark and CRLF, and 30 days over a change of clocks.
These went well: replacing or clearing a ride and getting it back by Undo, full storage (it warns),
a few random sessions, and 4,800 landmarks in 200 KB (1 to 4 s a step, and under 0.5 s with 500).

Below, breaks are 0 and the other settings are as they first come, unless it says otherwise. "The
crossing" is `0 Village`, `30 Spring`, `70 Hut`, `100 Well`, `160 Pump`, `200 Cairn`, `310 Fountain`
and `340 Town`, with Village tapped at 1000 at 9:00 and Spring at 1030 at 11:00.

### Bugs, worst first

**1. Riding a little slowly gets her a dry night that she has no water for, with no warning.**

- Input: `0 Village`, `55 Hut`, `100 Well`, `150 Town`. She taps Village at 1000 at 9:00. Today ends
  at Well, and she's told to leave Village with 4.5 liters. Hut is due at 12:40, or 13:35 if slow.
  She taps Hut at 1055 at 13:05.
- Right: she took the load, followed the plan and was well within "if slow", so by README.md she
  never runs out before Well. Well is still in reach, at 17:15 if slow. She mustn't be told to sleep
  dry on that load without a warning.
- Seen: today now ends at Hut, "Dry", and Well is "tomorrow at 11:20 AM". That takes about 6.7
  liters from Village, and she has about 2.5 left for a night of 3 and the morning's ride. The only
  load shown is Well's, and nothing says that she's short. Both plans follow the five rules for
  ending a day, so here those rules and the promise about water disagree.

**2. Riding back to a landmark that she has just missed counts as progress, and spoils her scale.**

- Input: `0 Village`, `10 Bridge`, `20 Cairn`, `40 Spring`, `100 Well`. She taps Village at 100 at
  9:00, Bridge at 110 at 9:40 and Cairn at 120 at 10:20. At 11:50 she gives a reading of 142.5, and
  is told "You may have passed Spring, about 2.5 km back". She rides back, and taps Spring at 145 at
  12:00.
- Right: README.md says to tap it "and say so when you're asked", and that she can ride back to any
  landmark that she has passed. By SPEC.md a detour is never progress. So she's asked, and then has
  40 km on the route and 5 of detours, her scale stays at 0.0%, and Well is at 205.0.
- Seen: she isn't asked. The Log has 45.0 km on the route and no detour, her scale is +12.5%, and
  Well is at 212.5 ± 3.7, so she'd pass that one too before she looked for it. It's the same for a
  shelter. On the crossing, with a stopping time of 15:00, a reading of 1075 at 14:00 gives "Behind
  you: Hut, 5.0 km back". Tapping Hut at 1080 then gives +14.3%, and Well at 1114.3 for 1110.0.

**3. An edit of the notes can move her match to another landmark, without asking.**

- Input: on the crossing, in one edit, she changes `30 Spring` to the two lines `30 Bridge` and
  `33 Spring`, and deletes `200 Cairn`.
- Right: her tap stays with Spring, or she's asked. By README.md a tap follows its landmark's name,
  and there's just one Spring, before and after. It does stay with Spring if Cairn isn't deleted.
- Seen: the Log says "Matched Bridge", which she never tapped. The spring that she's at is given as
  the next water, 3.0 km on, at 1033.0.

### For the owner to decide

Each of these was seen. They follow README.md as it's written, but could hurt a rider.

- **Should a few steps end a rest?** On the crossing she chooses to sleep and rest at Spring, and
  marks a Stop at 1030.1, where she pitches her tent. The night, the rest day and Spring's load all
  go without a word. The card now gives Well's 2.5 liters, though riding on from Spring takes 6.0.
  With `30 Guesthouse` and `30 Pump`, tapping Pump at the same reading ends a rest at Guesthouse.
- **Should she be told what she needs between waters?** If she ticks a rest at Hut once she's there,
  the plan has two dry nights, her load allowed for one, and nothing warns her. README.md's question
  about a dry rest day's daylight is also still open.
- **Should she be told when an edit drops a choice?** With a rest at Hut, changing `70 Hut` to
  `72 Stone hut` drops the choice and the rest. Spring's load falls from 9.0 to 6.0.
- **Is she still at a landmark after rejoining "Somewhere else"?** On a rest day at Spring she marks
  a Wrong turn at 1060, and rejoins somewhere else at 1065. Today is still a rest day at Spring,
  with "Water". The plan is called rough.
- **Should she be able to rest where the plan put her?** If she sleeps at Hut without having ticked
  it, Hut isn't in the list the next morning, so she can't plan a rest there.
- **Should a night that she has chosen stop "due now"?** With `30 Spring` and `60 Well`, and a rest
  at Spring but no Stop, the water card says three hours later that Well is "due now".
- **Should more guesses be pointed out?** `Spring, never drink`, `Spring, polluted` and
  `Spring, water, no water.` (with the full stop) count as water. `Hut, no roof` and
  `Village, no water or shelter` count as shelter. None of those guesses is pointed out.
  `10 Mi Casa hostel` is read as "Casa hostel", at 10 miles.

### What's called proved

In a scratch copy I planted five slips, and the claims of the changed code still passed. They
doubled the days' distances, gave the slow arrival as the expected one, never ended a day where she
had chosen, listed every water under today, and cleared her choices on a correction. README.md now
says where those proofs stop, and where bugs 1 to 3 fall outside them.
