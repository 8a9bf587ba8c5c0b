// The dialog that explains the job.
import widgets/dialog
import widgets/shortcuts
import ../commands
import ../rules/calibration { drift_limit, wobble_limit }
import ../rules/night { scan_minutes, turn_minutes }

pub view Help(on.close) {
  <dialog.Dialog class="help" aria-label="How it works" on.close={on.close()}>
    <h2 tabindex="-1" autofocus>"How it works"</h2>
    <p>
      "Eight dishes act as one telescope only while their signals are in step, and the air keeps"
      " pulling them apart. You can measure the error only by looking away from your target, at a"
      " known source. Bank as much usable data as you can by dawn."
    </p>
    <ol>
      <li>
        <strong>"Calibrate in time. "</strong>
        "A pair's data counts only between two good calibrations of both its dishes, and only if it"
        " drifted no more than {drift_limit}° between them. Each costs two turns of {turn_minutes}"
        " minutes and a scan of {scan_minutes}."
      </li>
      <li>
        <strong>"Exclude an unstable dish. "</strong>
        "A calibration is good for a dish if none of its pairs in use wobbles more than"
        " {wobble_limit}°, so one bad dish spoils it for all. The clock stops after each scan, for"
        " you to mend it."
      </li>
      <li>
        <strong>"Drop a noisy channel. "</strong>
        "Interference in one channel drowns them all, on the target and in a scan."
      </li>
      <li>
        <strong>"Bring them back. "</strong>
        "A dish is in a quarter of the pairs, and a channel is an eighth of the band."
      </li>
    </ol>
    <h3>"Calling off"</h3>
    <p>
      "If you order a calibration by mistake, press " <strong>"Call it off"</strong> " before its"
      " scan is finished. The dishes turn back, which takes as long as they had turned. Nothing is"
      " measured, so unconfirmed data waits for the next calibration, if there's still time for one."
      " It doesn't stop a record."
    </p>
    <h3>"The log"</h3>
    <p>
      "The " <strong>"Log"</strong> " sheet, at the foot of the page, lists your moves, with what"
      " each acceptance banked and lost. " <strong>"Go back"</strong> " returns to just before a"
      " move, and forgets it and the ones after it. The night is then practice, which sets no record."
    </p>
    <p>
      <strong>"Save the log"</strong> " gives you a file to hand in. " <strong>"Open a log"</strong>
      ", where you choose a night, replays one. That sets no record either, and playing on makes it"
      " practice."
    </p>
    <h3>"Keys"</h3>
    <shortcuts.Sheet commands={commands.general}/>
    <p class="note">
      "A to H switch the dishes, and 1 to 8 the channels. Tab reaches the log and its buttons."
    </p>
    <footer><button class="primary" on.click={on.close()}>"Got it"</button></footer>
  </dialog.Dialog>
}
