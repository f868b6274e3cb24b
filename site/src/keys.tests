import test_tabs { css }
import ./fixtures { faulty_clock, open_with, shown_times }
import ./state/commands { Command }

with test_tabs

// The screen and the first cursor after each command. They start out on the narrow pulse, which is
// shown from 184.5 µs to 238.5 µs, and on the runt at 109 µs.
table outcome_of(command: Command) -> (Str, Str?) {
  :next                            => ("284.5 µs to 344.5 µs", "109 µs, 0 V")
  :previous                        => ("84.00 µs to 145.0 µs", "109 µs, 0 V")
  :zoom_in                         => ("198.0 µs to 225.0 µs", "109 µs, 0 V")
  :zoom_out                        => ("157.5 µs to 265.5 µs", "109 µs, 0 V")
  :show_all                        => ("0 s to 600.0 µs", "109 µs, 0 V")
  :pan_left                        => ("171.0 µs to 225.0 µs", "109 µs, 0 V")
  :pan_right                       => ("198.0 µs to 252.0 µs", "109 µs, 0 V")
  :fit_cursors                     => ("184.5 µs to 238.5 µs", "209.5 µs, rising edge")
  :clear_cursors                   => ("184.5 µs to 238.5 µs", none)

  // These leave the screen alone, and histogram_zoom.tests has what they do.
  :zoom_on_bar or :whole_histogram => ("184.5 µs to 238.5 µs", "109 µs, 0 V")
}

test "every command is run by typing the key that the help gives" {
  set_time_limit(2m)
  tab = open_with(faulty_clock())
  for command in Command.all {
    tab.click("Runt 40.0% of swing")
    tab.click("Fit cursors to the selection")
    tab.click("Narrow pulse 4.000 µs")
    tab.press(command.keys.replace("plus", "+"))
    (times, cursor) = outcome_of(command)
    expect shown_times(tab) == times
    expect tab.texts(css("#cursor-readings dd")).first() == cursor
  }
}
