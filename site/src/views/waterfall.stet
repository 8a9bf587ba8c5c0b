// The power in each channel over the last half hour, with a switch for each channel below it.
import ../rules/advice
import ../rules/array { Channel, channel_count, channel_name, channels }
import ../rules/night { Minute }
import ../session

const minutes_shown = 30

pub view Waterfall() {
  live now = session.night.now()
  live first = @now - minutes_shown
  live accused = advice.channels_to_drop(session.night)

  <section class="panel" aria-label="Channels">
    <header>
      <h2>"Channels"</h2>
      <p class="note" id="channels-in-use">
        "{session.night.selection.channels().size} of {channel_count} in use"
      </p>
    </header>
    <div class="waterfall">
      <svg
        viewBox="0 {@first} {channel_count} {minutes_shown}"
        preserveAspectRatio="none"
        role="img"
        aria-label="The power in each channel, with the newest minute at the bottom"
      >
        for at in max(@first, 0)..@now {
          if session.night.minutes.get(at) is some(minute) { <Sweep minute={minute} at={at}/> }
        }
      </svg>
      if @now == 0 {
        <p class="note">"The last {minutes_shown} minutes of each channel will show here."</p>
      }
    </div>
    <div class="switches">
      for channel in channels {
        <ChannelSwitch channel={channel} is_accused={@accused.has(channel)}/>
      }
    </div>
    <p class="note">"Violet is noise. Press a channel to drop it."</p>
  </section>
}

view Sweep(minute: Minute, at: Int) {
  for channel in channels {
    <rect
      class.noisy={minute.reading.is_noisy(channel)}
      class.dropped={not minute.selection.has_channel(channel)}
      x={channel}
      y={at}
      width="1"
      height="1"
      fill-opacity={brightness(minute.reading.noise[channel])}
    />
  }
}

fn brightness(noise: u8) -> F64 { min(0.12 + F64(noise) / 85.0, 1.0) }

view ChannelSwitch(channel: Channel, is_accused: Bool) {
  <button
    class="plain channel"
    class.accused={is_accused}
    aria-label="Channel {channel_name(channel)}"
    aria-pressed={session.night.selection.has_channel(channel)}
    on.click={session.toggle_channel(channel)}
  >
    {channel_name(channel)}
  </button>
}
