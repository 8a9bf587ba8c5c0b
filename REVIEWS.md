# Reviews

## 2027-01-09, at b41604a

Three bugs, all in what the console advises or teaches. None was found in the tally, the log or
calling off.

**What I tried,** on the released page in Chromium:

- 120 generated nights with stray switches and calls off. The page's tally, and its headline or lesson,
  matched the native build's on all of them. The 20 that I saved again gave the same text.
- Files that were empty, cut short, doubled, in UTF-16, with a byte order mark or odd spaces, at and
  over 1 MB, or mended and chosen again. Going back in a log of 34,000 moves.
- Odd sky numbers, keys with modifiers and behind a dialog, double clicks, a reload, a record seen
  from a second tab, and damaged storage.
- The console's own night with one habit changed, to check dawn's lesson. Natively, I also tried
  accepting a partly good calibration, and the timing of the last visit, on 40 to 50 skies of each night.

To see a bug, put its moves in a file, one to a line, and use **Open a log**.

### 1. After a partly good calibration, the console says to stay while nearly all the data is lost

    Dishes log 1
    Cold front, sky 25
    22:03 accept
    22:50 calibrate
    22:55 accept
    22:58 drop 1
    23:21 restore 1
    23:38 calibrate
    23:43 accept
    00:15 calibrate
    00:20 accept
    00:38 calibrate
    00:41 drop 5
    00:43 exclude G
    00:43 accept
    00:56 calibrate
    01:01 accept
    01:03 end

That's the console's own night, but for one press of "Accept it anyway" at 01:01, on "Good for only 2
of 7 dishes". So 20 of the 21 pairs in use can bank nothing until the next calibration.

- **Right:** a calibration at once, or soon. README.md says "The console times its calibrations for the
  most usable data, going only by what has been measured so far", and this loss is already known.
  Press "Calibrate now" and then Autopilot, and the night banks **232.0**.
- **Seen:** "Calibrate at 01:48, in 45 min. Stay longer and you collect more". The time then slips
  further, and Autopilot alone doesn't leave until 02:18. The night banks **202.1**. The card does name
  the five dishes, and README.md says that this raises no alarm. It's the recommended time that's wrong.

It's worse in calm air. On First light 25, exclude C to H at 22:03, accept, and bring them back. At
22:05 the card says "Calibrate at 23:55, in 110 min", with 1 pair of 28 able to count. Autopilot then
banks **185.1**, against **268.9** after calibrating at once.

### 2. Dawn's lesson names the cheaper habit, or one that cost under 2 minutes

Bugs 2 and 3 change this night, which is the console's own and banks 275.6:

    Dishes log 1
    First light, sky 25
    22:03 accept
    22:34 drop 3
    22:35 calibrate
    22:40 accept
    22:57 restore 3
    23:19 calibrate
    23:24 exclude H
    23:24 accept
    00:38 calibrate
    00:43 include H
    00:43 accept
    01:31 calibrate
    01:36 accept
    02:18 calibrate
    02:23 accept
    02:57 calibrate
    03:02 accept
    03:55 calibrate
    04:00 accept
    04:00 end

README.md says that the lesson is about the habit that cost most, "if that's 2 minutes or more", and that
"What a fault or a transmitter would have cost anyone isn't held against them."

Restore channel 3 at 22:42 instead of 22:57, and add `23:30 exclude A` and `23:55 include A`.

- **Right:** "Drop a noisy channel as soon as it shows." Interference is 10.0 above the console's, and
  Dishes out only 5.4. Made alone, the two mistakes cost 6.1 and 5.4 usable minutes.
- **Seen:** "Bring dishes and channels back once they recover."

Or add only `22:43 drop 5` and `22:52 restore 5`.

- **Right:** "No one habit cost much." Channels out is just 1.1 above the console's. That is what the
  page says if the same nine minutes are 22:58 to 23:07.
- **Seen:** "The console's advice would have banked 0.8 min more. Bring dishes and channels back once
  they recover."

### 3. Excluding a faulty dish in good time is taught as a mistake

In the night above, exclude H at 23:09 instead of 23:24. That's the minute at which "What really
happened" says that it lost its lock, so a trainee who goes back to practice may well try it.

- **Right:** "No one habit cost much." README.md says that the lesson is about restoring "only if the
  trainee lost data by not doing so". Nothing was lost: Usable is still 275.6, and H came back at the
  first scan that found it steady.
- **Seen:** "You matched the console's advice. Bring dishes and channels back once they recover."

### For the owner to decide

These look deliberate, and most are in README.md, but each could hurt a trainee.

- **Calling off late loses the whole last visit, with no warning first.** In the night above, order the
  last calibration at 03:52 and call it off at 03:54. The dishes are back at 03:56, so 52.0 minutes stay
  Unconfirmed, and Usable is 224.6. Even afterward, the card says only that what's collected "from now"
  won't count.
- **A reload at dawn drops the log without asking,** and so does "Run this night again". That's when
  the log is ready to hand in. README.md's "It asks first" holds only before dawn.
- **One slip is taught as a habit.** Add `01:00 calibrate` and `01:04 cancel` to the night above. With
  just the console's calibrations, the trainee is told "Calibrate less often while the air is calm."
- **A faulty dish's data can count as usable,** if no scan saw the fault. On The long night, sky 2, take
  all the advice on discards, but calibrate only at 00:05, 02:12 and 03:55. Of the 75.1 usable minutes,
  6.5 are from a dish that had lost its lock.
- **One channel calibrates all eight.** On First light 25, drop channels 2 to 8 for just the reviews of
  22:03 and 22:25. All 15.0 minutes between them are usable.
