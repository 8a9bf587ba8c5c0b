# Keeping the Dishes in Step

A radio telescope's console, on which you run a simulated night in a few minutes. Eight dishes work
as one only while their signals are in step, and the air keeps pulling them apart. You give up time
on the target to calibrate, discard the dishes and channels that go bad, and watch a picture of the
target form from whatever data can be trusted. At dawn you get a tally, and see how the console's
own advice would have done under the same sky.

It's a page with no server, written in Stet. Stet's pages are experimental, and this one has been
tried only in Chromium.

    stet run --watch    # serves it at http://127.0.0.1:8080
    stet release        # writes the site to site/dist

## Using it

Press **Begin the night**, and read the console's card. It says when to calibrate and what to
discard, and you may overrule it. Press a dish on the map or a channel under the waterfall to switch
it. The clock stops after each scan, so that you can mend the calibration before you accept it. If you
order one by mistake, press **Call it off**, or X, before its scan is finished.
**Autopilot** shows how it's done, and `?` lists the keys.

There are four nights, each with 9,999 numbered skies. The browser keeps your best result for each
night.

The logbook's **Log** sheet lists your moves, and what each acceptance banked and lost. **Go back**
returns to just before a move, for practice. **Save the log** gives a file to hand in, and **Open a
log**, in the dialog for choosing a night, replays one.

## The rules

1. **Data is usable only between two good calibrations of both dishes.**
2. **Excluding a dish removes exactly the pairs that contain it.**
3. **Time spent turning never counts as time on the target.**
4. **A night that's reopened or gone back to is exactly the night as it stood then.**
5. **No file, however edited, gives a night that the controls couldn't have played.**
6. **A practice night or an opened one never sets or changes a record.**
7. **A calibration that's called off neither banks nor spoils any data.**
8. **Every finished scan makes a calibration, and no other does.**

The brief leaves the rest open, and this page decides it so:

- A calibration is good for a dish if the dish has a pair in use, some channel is in use, and none
  of its pairs in use wobbled by more than 25°. A noisy channel that's left in shakes every pair.
- The two calibrations are the ones just before and just after the data, so a bad one loses the data
  on both sides of it. The pair also mustn't have drifted more than 60° between them. Without that
  limit there would be no reason to calibrate more than twice.
- A minute on the target is lost if any channel in use has interference in it.
- Switching a dish or a channel applies from then on, and to the scan under review. It never changes
  the past. What's left out is still monitored, so the console can say when it has recovered.
- The console times its calibrations for the most usable data, going only by what has been measured
  so far. It may give up the longest pairs when that banks more, and the card says when it expects to:
  that is, when it estimates that a pair with data to lose will have drifted more than 60° by the end
  of the next scan.
- On the target and while turning to it, the card names each dish in use for which the last calibration
  wasn't good, or says in one sentence that no pair has one. That suggests no switch.
- When more than a third of the pairs in use have no good calibration behind them, a calibration is due
  as soon as the dishes are on the target. It raises the usual alarm, and the card gives those dishes as
  its reason. If some pair can still count and there's no room for another visit, which is from 03:48,
  the advice is the last call. A third or fewer raise no alarm.
- Of two dishes that are unsteady against each other, the console excludes the one that's worse against
  the rest. But it never excludes a dish that has Unconfirmed data where leaving out just one other dish,
  which has none, would do instead. The autopilot, the console's own night and dawn all go by this.
- The card gives its reason beside its suggestions, and its main buttons stay put.
- A night in which the autopilot decided anything sets no record. A record is a percentage of what the
  console banked, so those that were set against its earlier timing are dropped.
- Dawn's lesson is about the habit that cost most beyond what it cost the console, if that's 2 minutes
  or more. Otherwise it says that no one habit cost much.
- Timing is one habit. It's judged by the night of someone who orders and calls off calibrations just
  when the trainee did, but takes all the advice on discards. It costs the usable minutes by which that
  night trails the console's, less any extra that it leaves Unconfirmed, which is a habit of its own.
- Timing costs nothing for a trainee who calibrated exactly when the card said to, all night. Each order
  is judged by the card as it stood then. Calling off counts against that only if the clock had moved
  since the order.
- Only someone who's behind the console gets a lesson on timing, and a gap that shows as 0.0 is a match.
  The lesson is "sooner" if the trainee's extra Drifted is at least their extra Turning and Calibrating,
  and otherwise "less often".
- Leaving a healthy dish out of a calibration is a habit too. It costs all of that dish's Uncalibrated
  data on both sides, and a dish is healthy if the console would have kept it in.
- A healthy dish or channel that's left out on the target costs only its own data: the samples that
  bringing it back would have collected, with whatever is rightly out still out. A dish is rightly out if
  the console would have left it out at the scan before or at the scan after.
- Dawn's lesson is about mending, dropping or restoring only if the trainee lost data by not doing so.
  What a fault or a transmitter would have cost anyone isn't held against them.
- The tally is in minutes of the whole array: one minute is all 28 pairs in all 8 channels.

## Calling off a calibration

- From an order to calibrate until its scan is finished, the card offers **Call it off** in place of
  **Keep going**. Its key is X, which does nothing at any other time. A finished scan has to be accepted,
  and the night's opening scan can't be called off.
- The dishes turn back at once, and collect again when they reach the target. By rule 3, that takes as
  long as they had turned: no time if the clock hasn't moved, 1 minute from halfway, and 2 from the
  calibrator. The minutes that were spent stay in the tally as Turning and Calibrating.
- An unfinished scan measures nothing. Unconfirmed data stays unconfirmed, for the next calibration to
  bank. If the dishes get back after the last call, at 03:55, there can't be another.
- Like an order, it resumes a paused clock. It doesn't make the night practice or stop a record, though
  like any move it makes an opened log practice.
- The autopilot never calls off. The trainee can call off its order, and it orders again when one is due.
- Alarms and advice have no rule of their own for it. So a calibration that was due is
  due again once the dishes are back, and never sooner. An alarm that was waved off stays so if the
  clock hasn't moved since the order.

## The log

- A move is an order to calibrate, calling one off, an acceptance, or the switching of one dish or
  channel, even before the night has begun. A press that changes nothing isn't one. Taking the advice is
  a move for each switch, dishes A to H first and then channels 1 to 8. The autopilot's moves are marked
  as its own.
- An acceptance's line gives the minutes that it banked, the suggestions that were still on the card,
  and the largest loss since the calibration before, among Dishes out, Channels out, Interference,
  Uncalibrated and Drifted. Losses are compared before they're rounded, and the first wins a tie.
- Going back asks first, and the clock waits for the answer. The night then stands as it did just
  before that move, paused, with the autopilot off. That move and all later ones are gone, and an alarm
  that had been waved off stops the clock again. Nothing else changes the past.
- A night that's been gone back into is practice. At its dawn, "Your first try" is the usable minutes
  of its first dawn, if it had an earlier one. A log that was opened at dawn counts as one.
- An opened log stands paused at its end, or at dawn, with the autopilot off. It becomes practice once
  a minute passes or a move is made.
- Running a night again, or choosing one, clears the log, the first try and the mark of practice.

### Its file

    Dishes log 1
    First light, sky 25
    practice
    22:03 accept
    22:34 drop 3 auto
    22:35 calibrate
    22:38 end

It's plain text in UTF-8, and holds moves and never results. The third line is there only for practice.
The moves are `calibrate`, `cancel` (the sheet's "Call off"), `accept`, `exclude A`, `include A`,
`drop 1` and `restore 1`, with `auto` after the autopilot's. That mark changes nothing in the night, and
is taken on trust, even on a move that the autopilot wouldn't have made, such as `cancel`. Moves in one
minute happen in the order written, and the last line gives the time that the night had reached. Blank
lines, spaces at a line's ends and Windows line endings are ignored. Otherwise each line has to be
spelled just as the page would write it.

A file is refused, and the night that's running stays as it was, if it has:

- a line that can't be read, an unknown night, or a sky outside 1 to 9999;
- a time that runs backward, is outside the night, or passes a scan that wasn't accepted;
- a move that couldn't be made then, or that would change nothing;
- no `end`, or anything after it.

The refusal says why, and gives the number of the first wrong line, counting blank ones. For a missing
`end`, that's the line after the last one with anything on it. A file of more than 1 MB (1,000,000
bytes) is refused unread. That's room for 47,000 moves.

**A log can't prove who played it,** or how. Anyone can write one by hand, or remove `practice` or
`auto` from one. All that opening it shows is that those moves give that night.

## Limits

- Only dishes need calibrating, since the air's error is shared by the channels. Two calibrations with
  one channel in use make the data between them usable in all eight.
- An observer can't know of a fault that no scan saw, so it doesn't spoil the data if the pair ends up
  within 60° of where it began. On skies 1 to 200 of The long night, visits of 2 hours bank such data on
  41, up to 8 minutes of it. The console's own visits bank none on skies 1 to 200 of any night.
- The console's forecast counts a visit from the dishes' first arrival, so it takes the minutes that were
  lost to calling off as minutes on the target. Dawn's lesson counts them under timing.
- The browser doesn't keep a night, so a reload ends it. Until dawn it asks first, so that you can save
  the log. At dawn it doesn't ask.
- Each of the tally's figures is rounded by itself, so on screen they may not quite add up. On those
  800 skies, 429 of the console's nights total 0.1 or 0.2 more or less than 360.
- The physics is a sketch. Phases don't wrap round at 360°, and the picture has noise and gaps but none
  of the phase error that's left after calibrating.

## What's proved, and what's tested

`stet prove` proves these for every night and every order of actions. They're about the rules behind
the page. That each button and key makes the right move, and that the card and the panels show what the
rules worked out, is only tested.

**Usable data**

- A pair's minute is usable exactly when it was on the target, both dishes were in use, the
  calibrations just before and just after were good for both, the pair drifted no more than 60° between
  them, and there were channels in use and all were quiet.
- A calibration is good for a dish exactly when the dish and some other are in use, a channel is in
  use, no channel in use had interference, and none of the dish's pairs in use wobbled by more than
  25°. So exactly 25° is good, and a shaky pair of two other dishes doesn't count against it.
- Every calibration is a whole scan, and every finished scan is a calibration or is under review. An
  unfinished one is given up only by calling it off.
- Every measurement comes from the sky that was chosen, at the minute when it was made. A scan hears
  interference just when one of its minutes had some.

**The tally**

- It counts samples, and a sample is one pair in one channel for one minute. Each sample is in exactly
  one of the nine lines, the one for what became of it, so the lines add up to the time that has passed.
  "Usable" is exactly the samples, in channels that were in use, that meet the rule above.
- Banked data stays banked, lost data stays lost, and "Usable" never falls, unless you go back, start
  over or open a log.

**Switches and turns**

- Until dawn, the switch of a dish or a channel changes that one alone, and at dawn it changes nothing.
- Excluding a dish takes away its own pairs and no others, and never spoils another pair's calibration.
  A pair counts under "Dishes out" only when one of its own dishes was out.
- A minute is on the target exactly when the dishes point there at its start and at its end. A whole
  turn separates it from every minute on the calibrator.

**Calling off**

- A calibration can be called off exactly while the dishes are leaving the target, or in an unfinished
  scan that isn't the night's first. At any other time, trying changes nothing in the night or its log.
- The dishes turn back from just where they are, and are on the target at once if they hadn't moved.
- It makes no calibration, so it banks nothing and spoils nothing. Unconfirmed data still needs a
  later calibration, and near dawn there may be no time left for one.
- It doesn't make a night practice, unless that's an opened log. The autopilot never does it.

**The advice**

- Taking the advice before dawn leaves just the advised dishes and channels in use.
- In a review, that leaves no unsteady pair, and each dish that it excludes is unsteady against one
  that it keeps. That it picks the dish that's really at fault is only tested. In the roughest air,
  another choice can sometimes keep more dishes.
- It never excludes a dish that has Unconfirmed data in the tally, if leaving out one other dish, which
  has none, would steady the rest instead. That dawn looks back by the same rule is only tested.
- The console would drop a channel exactly when that had interference in the last five minutes, or in
  the scan under review.
- While the dishes are on the target, from three minutes after a calibration until the last call, an
  alarm is raised by interference in a channel in use, and by the last call itself.
- On the target before 03:48, an alarm is raised whenever more than a third of the pairs in use have no
  good calibration behind them. The alarm for any other calibration that's due is only tested.
- The time that it recommends for a calibration is never in the past, during the turn back to the
  target, or too late to finish by dawn. If some pair in use has a good calibration behind it, that
  time is the last call, or else leaves room for another visit to the target. It isn't proved to be a
  good time.
- If more than a third of the pairs in use have no good calibration behind them, that time is as soon as
  the dishes are on the target, or the last call if some pair can count and no other visit would fit.
- The dishes that it finds to be uncalibrated are exactly those in use for which the last calibration
  wasn't good.

**The log**

- A night is always just what you'd get by making the moves in its log, at their times, under its sky.
  Each of those moves could be made then, and changed something. That goes for a night from a file too,
  however the file was edited.
- Two nights with the same name, sky, moves and time are the same night, with the same tally and advice.
- Going back leaves exactly the moves before that line, at that line's time, so it gives the night as
  it stood then. The page goes back only after a yes. Nothing else alters a line of a night's log.
- A night that's been gone back into is practice, and stays so. An opened log becomes practice as soon
  as a minute passes or a move is made. Neither ever sets a record. That the autopilot's night sets none
  is only tested.
- Going back from a dawn makes its usable data "Your first try", unless there's one already, and nothing
  else changes that.
- The loss on an acceptance's line is the largest of the five, and the first of them on a tie. That it's
  counted since the calibration before, and the rest of that line, are only tested. So are the order of
  the lines for taking the advice, and which moves are marked as the autopilot's.
- Writing and reading the file are only tested: that a saved night opens with the same moves and time,
  and saves as the same text, and which files are refused, at which line. Those tests include generated
  nights and generated edits.

**Dawn's lesson**

- Nobody who matched or beat the console is told to calibrate sooner or less often. Nor is anyone whose
  timing cost less than 2 minutes, or who's found to have calibrated just when the card said. Anyone
  else gets some lesson.
- A lesson on timing is "sooner" exactly when the extra Drifted is at least the extra Turning and
  Calibrating.
- The rest is only tested: finding who calibrated when the card said, playing the night by which timing
  is judged, that the night you're compared with is the one that the console's advice gives, what the
  other habits cost, and that the lesson names the costliest. So is the rule that whoever takes all the
  advice on discards at once gets no lesson on dishes or channels. Those tests include generated
  timings, and generated spells for which a dish or a channel is left out.

**How good the timing is** is only tested, and only on nights in which all the advice on discards is
taken. The console forecasts drift from the turbulence monitor and the last two scans. It stays on the
target for as long as that raises the data banked per minute, counting the time that a calibration takes.
It counts only the pairs that have a good calibration behind them. It's given the night's measurements and
never the sky, and a test checks that two nights get the same advice until their measurements differ.

Tests compare it with observers who discard just as the console does, but stay a fixed time on the
target. On skies 1 to 50 of each night, it beats visits of 5 minutes and of 2 hours on all 200. Against
visits of 25 minutes, its mean is at least 99% of theirs on each night and higher over the four, both
on skies 1 to 50 and on skies 51 to 100. They still win on some skies, and on about half of Crowded
sky's, whose steady air suits a timer.

| Mean usable minutes, skies 1 to 50 | First light | Cold front | Crowded sky | The long night |
|-|-:|-:|-:|-:|
| The console | 260.6 | 228.9 | 209.2 | 161.6 |
| Visits of 25 minutes | 253.5 | 223.8 | 209.2 | 157.4 |

The debrief's two habits discard nothing, so beating them says nothing about timing alone.

The proofs are about calls that return, so they don't rule out a panic. Indexes and sums that the
compiler can't prove safe are checked at run time.

The simulated air, faults and transmitters, the picture, the clock, the records, and all
that the page draws are only tested. The page tests play nights by pointer and by keyboard, and read
back the tally, the grid, the map, the waterfall, the timeline, the tables and the debrief. One makes
generated moves, and compares the clock and the tally after each with what the proved rules give. No test
can read a table's color, so that's checked by eye.

    stet prove --thorough && stet test --thorough --scripts

## The code

In site/src, rules/ has the telescope and the console, with no vars or views. imaging/ makes the
picture, session.stet holds the night and its clock, and views/ draws it. Claims stand beside the
code that they're about, and the tally's rules are in rules/ledger_claims.stet.

Every move goes through rules/logged_night.stet, whether it comes from the trainee, the autopilot or a
file. Going back and opening a log both play the night again from dusk, and log_file.stet has the text.
Dawn plays it again too, in rules/timing.stet, to judge the trainee's timing apart from their discards.

The page uses Stet's look, icons, dialogs, tabs, tooltips, shortcuts, file button and data table. It
leaves out:

- the data table for the grid of pairs, which is a heat map with two measures and no rows to sort;
- undo, since the log's moves already give every earlier night, and going back has no redo;
- toasts, since advice has to stay in one place until it's acted on;
- panes and zoomable, since each panel is whole at its size and has no finer detail to show.
