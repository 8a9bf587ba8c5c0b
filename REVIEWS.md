# Reviews

Bugs 1 to 5 below have been fixed, and README.md has the rules as they are now.

## 2027-01-09, at b41604a

Three bugs, all in what the console advises or teaches. None was found in the tally, the log or
calling off.

**What I tried,** on the released page in Chromium:

- 120 generated nights with stray switches and calls off. The page's tally, and its headline or lesson,
  matched the native build's on all of them. The 20 that I saved again gave the same text.
- Files that were empty, cut short, doubled, in UTF-16, with a byte order mark or odd spaces, at and
  over 1 MB, or mended and chosen again. Going back in a log of 34,000 moves.
- Odd sky numbers, keys with modifiers and behind a dialog, double clicks, a reload, a record seen
  from a second tab, and damaged storage.
- The console's own night with one habit changed, to check dawn's lesson. Natively, I also tried
  accepting a partly good calibration, and the timing of the last visit, on 40 to 50 skies of each night.

To see a bug, put its moves in a file, one to a line, and use **Open a log**.

### 1. After a partly good calibration, the console says to stay while nearly all the data is lost

    Dishes log 1
    Cold front, sky 25
    22:03 accept
    22:50 calibrate
    22:55 accept
    22:58 drop 1
    23:21 restore 1
    23:38 calibrate
    23:43 accept
    00:15 calibrate
    00:20 accept
    00:38 calibrate
    00:41 drop 5
    00:43 exclude G
    00:43 accept
    00:56 calibrate
    01:01 accept
    01:03 end

That's the console's own night, but for one press of "Accept it anyway" at 01:01, on "Good for only 2
of 7 dishes". So 20 of the 21 pairs in use can bank nothing until the next calibration.

- **Right:** a calibration at once, or soon. README.md says "The console times its calibrations for the
  most usable data, going only by what has been measured so far", and this loss is already known.
  Press "Calibrate now" and then Autopilot, and the night banks **232.0**.
- **Seen:** "Calibrate at 01:48, in 45 min. Stay longer and you collect more". The time then slips
  further, and Autopilot alone doesn't leave until 02:18. The night banks **202.1**. The card does name
  the five dishes, and README.md says that this raises no alarm. It's the recommended time that's wrong.

It's worse in calm air. On First light 25, exclude C to H at 22:03, accept, and bring them back. At
22:05 the card says "Calibrate at 23:55, in 110 min", with 1 pair of 28 able to count. Autopilot then
banks **185.1**, against **268.9** after calibrating at once.

### 2. Dawn's lesson names the cheaper habit, or one that cost under 2 minutes

Bugs 2 and 3 change this night, which is the console's own and banks 275.6:

    Dishes log 1
    First light, sky 25
    22:03 accept
    22:34 drop 3
    22:35 calibrate
    22:40 accept
    22:57 restore 3
    23:19 calibrate
    23:24 exclude H
    23:24 accept
    00:38 calibrate
    00:43 include H
    00:43 accept
    01:31 calibrate
    01:36 accept
    02:18 calibrate
    02:23 accept
    02:57 calibrate
    03:02 accept
    03:55 calibrate
    04:00 accept
    04:00 end

README.md says that the lesson is about the habit that cost most, "if that's 2 minutes or more", and that
"What a fault or a transmitter would have cost anyone isn't held against them."

Restore channel 3 at 22:42 instead of 22:57, and add `23:30 exclude A` and `23:55 include A`.

- **Right:** "Drop a noisy channel as soon as it shows." Interference is 10.0 above the console's, and
  Dishes out only 5.4. Made alone, the two mistakes cost 6.1 and 5.4 usable minutes.
- **Seen:** "Bring dishes and channels back once they recover."

Or add only `22:43 drop 5` and `22:52 restore 5`.

- **Right:** "No one habit cost much." Channels out is just 1.1 above the console's. That is what the
  page says if the same nine minutes are 22:58 to 23:07.
- **Seen:** "The console's advice would have banked 0.8 min more. Bring dishes and channels back once
  they recover."

### 3. Excluding a faulty dish in good time is taught as a mistake

In the night above, exclude H at 23:09 instead of 23:24. That's the minute at which "What really
happened" says that it lost its lock, so a trainee who goes back to practice may well try it.

- **Right:** "No one habit cost much." README.md says that the lesson is about restoring "only if the
  trainee lost data by not doing so". Nothing was lost: Usable is still 275.6, and H came back at the
  first scan that found it steady.
- **Seen:** "You matched the console's advice. Bring dishes and channels back once they recover."

### For the owner to decide

These look deliberate, and most are in README.md, but each could hurt a trainee.

- **Calling off late loses the whole last visit, with no warning first.** In the night above, order the
  last calibration at 03:52 and call it off at 03:54. The dishes are back at 03:56, so 52.0 minutes stay
  Unconfirmed, and Usable is 224.6. Even afterward, the card says only that what's collected "from now"
  won't count.
- **A reload at dawn drops the log without asking,** and so does "Run this night again". That's when
  the log is ready to hand in. README.md's "It asks first" holds only before dawn.
- **One slip is taught as a habit.** Add `01:00 calibrate` and `01:04 cancel` to the night above. With
  just the console's calibrations, the trainee is told "Calibrate less often while the air is calm."
- **A faulty dish's data can count as usable,** if no scan saw the fault. On The long night, sky 2, take
  all the advice on discards, but calibrate only at 00:05, 02:12 and 03:55. Of the 75.1 usable minutes,
  6.5 are from a dish that had lost its lock.
- **One channel calibrates all eight.** On First light 25, drop channels 2 to 8 for just the reviews of
  22:03 and 22:25. All 15.0 minutes between them are usable.

## 2027-01-09, a second look, at 9794d74

Two more bugs, one in dawn's lesson and one in the advice on dishes. The code hasn't changed since the
review above, so its three still stand. They're numbered on from there.

**What I tried,** where that review didn't look:

- Natively, the console's own night on skies 1 to 1,000 of each night. I compared the dishes that it
  blamed with the true faults, and it missed none. I also tried refusing its swaps of one dish for
  another, and leaving early for the last calibration, which loses data on average.
- Natively, dawn's lesson for a trainee who takes all the advice on discards but keeps to visits of 10 to
  80 minutes, on skies 1 to 200 of each night.
- On the released page in Chromium: sorting the tables, and replacing the night under each sheet. Keys
  after a button is disabled, with Caps Lock, and after a click beside a dialog. Double clicks that close
  a dialog, blocked storage, touch, and screens from 320 to 1,440 pixels wide. The only flaw was that
  "Run this night again" sticks out of its card at 320.

Each example below was seen on that page.

### 4. A trainee who always stays too long is told "No one habit cost much", even 112 minutes behind

    Dishes log 1
    First light, sky 25
    22:03 accept
    22:34 drop 3
    22:57 restore 3
    23:05 calibrate
    23:10 exclude H
    23:10 accept
    00:12 calibrate
    00:17 accept
    01:19 calibrate
    01:24 include H
    01:24 accept
    02:26 calibrate
    02:31 accept
    03:33 calibrate
    03:38 accept
    03:55 calibrate
    04:00 accept
    04:00 end

This trainee takes every suggestion on dishes and channels at once, and has just one habit: staying an
hour on the target.

- **Right:** a lesson to calibrate sooner. Timing is the only way in which this night differs from the
  console's, so it cost the whole gap.
- **Seen:** "The console's advice would have banked 19.3 min more. No one habit cost much."

It's far worse on The long night, sky 54. Take all the advice on discards, and calibrate only at 23:25,
00:52, 02:19, 03:46 and 03:55. That banks **37.9** against the console's **150.1**, with 71.8 Drifted
against 6.9. Dawn says "The console's advice would have banked 112.2 min more. No one habit cost much."

It isn't rare. With visits of 40, 50, 60 and 80 minutes, 2,302 nights ended 20 minutes or more behind, and
231 of them got no lesson. On The long night with visits of 40 minutes, it was 92 of 144.

The page does follow README.md here, which says that timing "costs Turning, Calibrating and Drifted
together". I count it as a bug all the same, since what the trainee is told is false, and it's about the
very choice that the page is there to teach. So that rule has to change too.

### 5. "Take the advice" spoils data that a good calibration was about to bank

    Dishes log 1
    Cold front, sky 968
    22:03 accept
    22:49 calibrate
    22:54 drop 7
    22:54 accept
    23:21 restore 7
    23:39 calibrate
    23:44 exclude F
    23:44 accept
    00:19 calibrate
    00:24 accept
    00:48 calibrate
    00:53 end

That's the console's own night. F has been out for the whole visit, and the only unsteady pair is F–G, at
26°. The card says "Good calibration for 7 dishes" and "Accepting it banks 16.5 of 16.5 min".

- **Right:** no suggestion. One of F and G has to be out either way, and only G has data waiting.
  Accept it as it is and press Autopilot, and the night banks **225.0**.
- **Seen:** "Exclude dish G" and "Bring back dish F: it's steady enough". Press **Take the advice**, and
  it's still good for 7 dishes, but banks **11.8 of 16.5**. The night then banks **222.8**. The autopilot
  makes the same swap.

On skies 1 to 1,000, the console's own nights have 65 such swaps, all on Cold front and The long night.
Of those, 64 lose data on the spot, 1.7 minutes on average, and none gains any. By dawn, refusing the swap
is better in 49. README.md's gap, that "another choice can sometimes keep more dishes", is a different one.

### For the owner to decide

- **Making the last calibration two minutes early is taught as calibrating too often.** In the console's
  night under bug 2, order the last one at 03:53 and accept it at 03:58. With the same eight calibrations
  as the console, the trainee is told "Calibrate less often while the air is calm." That happens on 535
  of the 800 skies.
- **A healthy dish that's switched off by a slip gets no word on the card until the next scan.** The key
  C, an easy guess for "calibrate", excludes dish C. Do that at 22:06 on First light 25. Nothing is
  suggested, and even the autopilot leaves it out until 22:37, which costs 6.5 minutes.
- **A moment of Autopilot stops a record, and nothing at dawn says why.** Switch it on for the first
  minute of the opening scan, when there's nothing to decide, and play the rest by hand. No move is marked
  as the autopilot's and the night isn't practice, yet no record is set. Only the switch's tooltip warns of it.
