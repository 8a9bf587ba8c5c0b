# Keeping the Dishes in Step

This page is a radio telescope's console, on which a trainee runs a simulated night in a few minutes.
Eight dishes work as one only while their signals are in step, and the air keeps pulling them apart.
So you have to give up time on the target to calibrate them on a known source, and to discard the
dishes and channels that go bad. At dawn you get a tally of usable data, and see how the console's own
advice would have done under the same sky.

The page has no server. It's written in Stet, whose pages are experimental, and it has been tried only
in Chromium.

    stet run --watch    # serves it at http://127.0.0.1:8080
    stet release        # writes the site to site/dist

## Running a night

The night runs from 22:00 to 04:00. The console's card says when to calibrate and what to discard, and
you may overrule it. The clock stops for alarms, and after each scan of the known source, so that you
can mend the calibration before you accept it.

The page opens on First light, sky 25, which always goes like this:

1. Press **Begin the night**. The clock stops at 22:03, and the card says "Good calibration for 8
   dishes". Press **Accept the calibration**.
2. At 22:34 the card says "Interference in the band" and "Drop channel 3: it's noisy." Press **Take the
   advice**.
3. At 22:35 it says "Time to calibrate". Press **Calibrate now**.
4. At 22:40 it says "Accepting it banks 28.9 of 28.9 min." Switch on **Autopilot**, which accepts it and
   runs the rest of the night.
5. At 04:00 the card says "Dawn, with 275.6 min usable" and "You matched the console's advice. No one
   habit cost much."

To switch a dish or a channel yourself, press it on the map or under the waterfall. If you order a
calibration by mistake, press **Call it off** before its scan is finished. The key `?` lists the keys.

There are four nights, each with 9,999 numbered skies, and the browser keeps your best result for each
night. The logbook's **Log** sheet lists your moves, and **Go back** returns to just before one, for
practice. **Save the log** gives a file to hand in. **Open a log**, in the dialog for choosing a night,
replays one.

## The rules that must always hold

1. **Data is usable only between two good calibrations of both dishes.**
2. **Excluding a dish removes exactly the pairs that contain it.**
3. **Time spent turning never counts as time on the target.**
4. **A night that's reopened or gone back to is exactly the night as it stood then.**
5. **No file, however edited, gives a night that the controls couldn't have played.**
6. **A practice night or an opened one never sets or changes a record.**
7. **A calibration that's called off neither banks nor spoils any data.**
8. **Every finished scan makes a calibration, and no other does.**

[The other rules](#the-other-rules) are below, by subject.

## What's proved, and what's only tested

    stet prove --thorough && stet test --thorough --scripts

The proofs hold for every night and every order of moves. They're about the rules behind the page, and
not about what it draws. They cover the calls that return, so they don't rule out a panic.

### Proved

The eight rules above are proved, apart from the writing and reading of a log's text. So are these:

- **The telescope.** A calibration is good, and a pair's minute is usable, exactly when the
  [telescope's rules](#the-telescope) say so. A switch changes only its own dish or channel, and
  excluding a dish never spoils another pair's calibration. A whole turn separates every minute on the
  target from every minute on the calibrator. Every measurement comes from the chosen sky, at the minute
  when it was made.
- **The tally.** Each sample is in exactly one of the nine lines, the one for what became of it, so the
  lines add up to the time that has passed. Banked data stays banked and lost data stays lost, unless you
  go back, start over or open a log.
- **Calling off.** It's possible exactly from an order until its scan is finished, and at any other
  time it changes nothing. The dishes turn back from just where they are. It makes no night practice but
  an opened one, and the autopilot never does it.
- **The advice on discards.** Taking it before dawn leaves just the advised dishes and channels in use.
  In a review that leaves no unsteady pair, and each dish that goes is unsteady against one that stays.
  It spares Unconfirmed data, and drops channels, just as [its rules](#the-advice) say.
- **The advice on timing.** The recommended time is never in the past, during the turn back or too late
  to finish by dawn. If some pair can count, it's the last call or leaves room for another visit. The
  console finds exactly the dishes that are uncalibrated, and follows its rule for more than a third of
  the pairs. It isn't proved to pick a good time.
- **Alarms.** On the target before 03:48, one is raised whenever more than a third of the pairs in use
  are uncalibrated. From three minutes after a calibration until the last call, one is raised on the
  target by interference in a channel in use, and by the last call itself.
- **The log.** A night is always just what its logged moves give under its sky, and each of them was
  possible and changed something. Going back leaves exactly the moves before that line, and the page does
  it only after a yes. A night becomes practice, and gets its first try, as [the log's rules](#the-log)
  say. An acceptance's line names the largest of the five losses, and the first on a tie.
- **Dawn's lesson on timing.** Nobody gets one who matched or beat the console, whose timing cost less
  than 2 minutes, or who's found to have calibrated just when the card said. Anyone else gets some
  lesson. Whether it's "sooner" or "less often" follows [its rule](#dawn).

### Only tested

- **The page.** Tests play nights by pointer and by keyboard, including the example above, and read back
  the card and the panels. One makes generated moves, and compares the clock and the tally with what the
  proved rules give. No test can read a table's color, so that's checked by eye.
- **The simulation.** That covers the air, the faults, the transmitters, the picture and the clock.
- **The advice.** It's only tested that it picks the dish that's really at fault, that the card has the
  right words, and that any other calibration that's due raises an alarm. So is that it goes by
  measurements alone: two nights get the same advice until their measurements differ.
- **The log.** That covers writing and reading the file, which files are refused and at which line, the
  order of the advice's lines, the autopilot's marks, and the rest of an acceptance's line, such as
  what it banked and that its losses are those since the calibration before.
- **Records.** Their figures and their storage are only tested, as is that Autopilot stops one.
- **The rest of dawn's lesson.** That covers the console's night, finding who calibrated when the card
  said, the night by which timing is judged, what the other habits cost, and naming the costliest. It also
  covers looking back at which dishes the console would have excluded, and that whoever takes all the
  advice on discards at once gets no lesson on dishes or channels.
- **How good the timing is.** Tests compare the console with observers who discard just as it does, but
  stay a fixed time on the target. On skies 1 to 50 of each night, it always beats visits of 5 minutes and
  of 2 hours. On those skies and on the next 50, its mean is at least 99% of that of 25-minute visits on
  each night, and higher over the four. Those visits still win on some skies, and on about half of Crowded
  sky's, whose steady air suits a timer.

| Mean usable minutes, skies 1 to 50 | First light | Cold front | Crowded sky | The long night |
|-|-:|-:|-:|-:|
| The console | 260.6 | 228.9 | 209.2 | 161.6 |
| Visits of 25 minutes | 253.5 | 223.8 | 209.2 | 157.4 |

## The other rules

### The telescope

- A calibration is good for a dish if the dish has a pair in use, some channel is in use, and none of its
  pairs in use wobbled by more than 25°. A noisy channel that's left in shakes every pair.
- A pair's minute on the target is usable if both dishes were in use, and the calibrations just before
  and just after it were good for both. So a bad calibration loses the data on both sides of it. The pair
  also mustn't have drifted more than 60° between them, or there'd be no reason to calibrate more than
  twice.
- A minute on the target is lost if no channel is in use, or if any that's in use has interference.
- Switching a dish or a channel applies from then on, and to the scan under review. At dawn it does
  nothing. What's left out is still monitored, so the console can say when it has recovered.
- A sample is one pair in one channel for one minute. The tally shows them as minutes of the whole array,
  in which one minute is all 28 pairs in all 8 channels.

### Calling off

- From an order to calibrate until its scan is finished, the card offers **Call it off** in place of
  **Keep going**. Its key is X, which does nothing at any other time. A finished scan has to be accepted,
  and the night's opening scan can't be called off.
- The dishes turn back at once, which takes as long as they had turned: no time if the clock hasn't
  moved, 1 minute from halfway, and 2 from the calibrator. The minutes that were spent stay in the tally
  as Turning and Calibrating.
- An unfinished scan measures nothing, so Unconfirmed data waits for the next calibration. If the dishes
  get back after the last call, at 03:55, there can't be one.
- A calibration that was due is due again once the dishes are back, and never sooner. An alarm that was
  waved off stays so if the clock hasn't moved since the order.
- Like an order, calling off resumes a paused clock. The autopilot never calls off. If the trainee calls
  off its order, it orders again when one is due.

### The advice

- The console times its calibrations for the most usable data, going only by what has been measured. It
  forecasts drift from the turbulence monitor and the last two scans, for the pairs that have a good
  calibration behind them. It stays for as long as that raises the data banked per minute, counting the
  time that a calibration takes.
- It may give up the longest pairs when that banks more. The card says so when it estimates that a pair
  with data to lose will have drifted more than 60° by the end of the next scan.
- On the target and while turning to it, the card names each dish in use for which the last calibration
  wasn't good, or says in one sentence that no pair has one. It says that just once, and suggests no
  switch for it.
- When more than a third of the pairs in use are uncalibrated in that way, a calibration is due as soon as
  the dishes are on the target. It raises the usual alarm, with that sentence as its reason. A third or
  fewer raise none. If some pair can still count and there's no room for another visit, which is from
  03:48, the advice is the last call.
- Of two dishes that are unsteady against each other, the console excludes the one that's worse against
  the rest. But it never excludes a dish that has Unconfirmed data where leaving out just one other dish,
  which has none, would do instead. The autopilot, the console's own night and dawn all go by this.
- It drops a channel exactly when that had interference in the last five minutes, or in the scan under
  review.
- The card gives its reason beside its suggestions, and its main buttons stay put. It lists what to
  discard before what to bring back.

### Dawn

- The lesson is about the habit that cost most beyond what it cost the console, if that's 2 minutes or
  more. Otherwise dawn says that no one habit cost much.
- Timing is one habit. It's judged by the night of someone who orders and calls off calibrations just
  when the trainee did, but takes all the advice on discards. It costs the usable minutes by which that
  night trails the console's, less any extra that it leaves Unconfirmed, which is a habit of its own.
- Timing costs nothing for a trainee who matched or beat the console, where a gap that shows as 0.0 is a
  match. Nor does it for one who calibrated exactly when the card said to, all night. Each order is judged
  by the card as it stood then, and calling off counts against that only if the clock had moved since.
- The lesson on timing is "sooner" if the trainee's extra Drifted is at least their extra Turning and
  Calibrating, and otherwise "less often".
- The lesson is about mending, dropping or restoring only if the trainee lost data by not doing so. For
  those three, what a fault or a transmitter would have cost anyone isn't held against them.
- A healthy dish or channel that's left out on the target costs only the samples that bringing it back
  would have collected, with whatever is rightly out still out. A dish is rightly out if the console would
  have left it out at the scan before or at the scan after.
- Leaving a dish out of a calibration is a habit if the console would have kept it in. It costs all of
  that dish's Uncalibrated data on both sides, even what a fault would have spoiled anyway.

### Records

- A record is a percentage of what the console banked under the same sky. Those that were set against
  the console's earlier timing are dropped.
- A night sets no record once Autopilot has run for a minute or acted in a review. Calling off neither
  stops a record nor makes the night practice, unless it's an opened log.

### The log

- A move is an order to calibrate, calling one off, an acceptance, or the switching of one dish or
  channel, even before the night has begun. A press that changes nothing isn't one. Taking the advice is
  a move for each switch, dishes A to H first and then channels 1 to 8. The autopilot's moves are marked
  as its own.
- An acceptance's line gives the minutes that it banked, the suggestions that were still on the card,
  and the largest loss since the calibration before, among Dishes out, Channels out, Interference,
  Uncalibrated and Drifted. Losses are compared before they're rounded, and the first wins a tie.
- Going back asks first, and the clock waits for the answer. The night then stands as it did just before
  that move, paused, with the autopilot off. That move and all later ones are gone, and an alarm that had
  been waved off stops the clock again. Nothing else changes a night's past.
- An opened log stands paused at its end, or at dawn, with the autopilot off.
- A night becomes practice when it's gone back into, and an opened log does as soon as a minute passes or
  a move is made. At its dawn, "Your first try" is the usable minutes of its first dawn, if it had an
  earlier one. A log that was opened at dawn counts as one.
- Running a night again, or choosing one, clears the log, the first try and the mark of practice.

### The log's file

    Dishes log 1
    First light, sky 25
    practice
    22:03 accept
    22:34 drop 3 auto
    22:35 calibrate
    22:38 end

The file is plain text in UTF-8, and holds moves and never results. The third line is there only for
practice. The moves are `calibrate`, `cancel` (the sheet's "Call off"), `accept`, `exclude A`,
`include A`, `drop 1` and `restore 1`, with `auto` after the autopilot's. That mark changes nothing in
the night, and is taken on trust, even on a move that the autopilot wouldn't have made. Moves in one
minute happen in the order written, and the last line gives the time that the night had reached. Blank
lines, spaces at a line's ends and Windows line endings are ignored. Otherwise each line has to be
spelled just as the page would write it.

A file is refused, and the night that's running stays as it was, if it has:

- a line that can't be read, an unknown night, or a sky outside 1 to 9999;
- a time that runs backward, is outside the night, or passes a scan that wasn't accepted;
- a move that couldn't be made then, or that would change nothing;
- no `end`, or anything after it.

The refusal says why, and gives the number of the first wrong line, counting blank ones. For a missing
`end`, that's the line after the last one with anything on it. A file of more than 1 MB (1,000,000
bytes), which is room for 47,000 moves, is refused unread.

## Limits

- There's no warning before calling off so late that Unconfirmed data is stranded.
- The browser doesn't keep a night, so a reload ends it. It asks first until dawn, but not at dawn.
- "Run this night again" drops the log without asking, and sticks out of its card at 320 pixels.
- A healthy dish that's switched off by a slip gets no word on the card until the next scan.
- One slip, or a last calibration that's two minutes early, can be taught as "less often".
- A minute of Autopilot stops a record even if it made no move, and dawn doesn't say why.
- A log can't prove who played it, or how. Anyone can write one, or remove `practice` or `auto` from one.
- The console's forecast counts a visit from the dishes' first arrival, so it takes the minutes that were
  lost to calling off as minutes on the target. Dawn's lesson counts them under timing.
- In the roughest air, another choice of dishes than the console's can sometimes keep more of them.
- The two fixed habits in dawn's ranking discard nothing, so beating them says nothing about timing alone.
- Each of the tally's figures is rounded by itself, so on screen they may be 0.1 or 0.2 from adding up.
- A fault that no scan saw doesn't spoil the data, if the pair ends up within 60° of where it began. On
  skies 1 to 200 of The long night, visits of 2 hours bank up to 8 minutes of such data on 41. The
  console's own visits bank none on skies 1 to 200 of any night.
- The air's error is shared by the channels, so calibrating with one channel in use serves for all eight.
- The physics is a sketch. Phases don't wrap round at 360°, and the picture has noise and gaps but none
  of the phase error that's left after calibrating.

## The code

The code is in site/src. Claims stand beside the code that they're about, or in a file that ends in
`_claims`. Spec functions and slow models may look like copies of the code, and have to stay apart from it.

| Where | What it has |
|-|-|
| rules/ | The telescope and the console, with no vars or views |
| rules/logged_night.stet | The way in for every move, from the trainee, the autopilot or a file |
| rules/habits.stet | What each habit cost, with rules/timing.stet to play the trainee's timing again |
| wording.stet, verdict.stet | What the card says during the night, and at dawn |
| log_file.stet | The log's text |
| session.stet | The night that's running, and its clock |
| views/, imaging/ | The panels, and the picture of the target |

The tests share four files of helpers. rules/fixtures.tests has scripted skies, logs.tests has sample
logs, rules/presses.tests has the steps of generated nights, and driving.tests works the page.

The page uses Stet's look, icons, dialogs, tabs, tooltips, shortcuts, file button and data table. It
leaves out:

- the data table for the grid of pairs, which is a heat map with two measures and no rows to sort;
- undo, since the log's moves already give every earlier night, and going back has no redo;
- toasts, since advice has to stay in one place until it's acted on;
- panes and zoomable, since each panel is whole at its size and has no finer detail to show.
