#!/usr/bin/env python3
"""Takes a million rows through the built page: their units, a channel, a zoom, limits and Smooth.

Then it pastes a million values on one line.
"""
import sys
import time

sys.dont_write_bytecode = True
from support.chromium import open_tab

# Each pulse follows 50 samples at 0 V, and there are two samples to a microsecond.
WIDTHS = [50] * 9200 + [10] * 1000 + [20_000]
millivolts = [value for width in WIDTHS for value in [0] * 50 + [900] * width] + [0]
text = "Time (µs),CLK (V),DATA (mV)\n" + "\n".join(
    f"{at / 2},9.9e37,{value}" for at, value in enumerate(millivolts)
)

with open_tab("/?samples=100") as tab:

    def use(selector, script):
        element = f"document.querySelector({selector!r})"
        tab.wait_until(element)
        return tab.run(f"(it => {script})({element})")

    def click(selector):
        use(selector, "(it.click(), new Promise(requestAnimationFrame))")

    def expect(selector, wanted):
        shown = use(selector, "it.textContent")
        assert shown == wanted, shown

    def paste(text):
        use("h1", f"""{{
            const clipboardData = new DataTransfer()
            clipboardData.setData("text/plain", {text!r})
            it.dispatchEvent(new ClipboardEvent("paste", {{ clipboardData, bubbles: true }}))
        }}""")

    paste(text)
    use("dialog select", "{ it.value = 1; it.dispatchEvent(new Event('change', { bubbles: true })) }")
    click("dialog .primary:enabled")
    expect("#band-volts", "An edge has to cross all of 180.0 mV to 720.0 mV.")
    click("[aria-label$=': 10,200 pulses']")
    click("[aria-label='Zoom in on bar']")
    expect("#outside", "Zoomed in, with 1 of 10,201 pulses outside.")
    click("[aria-label='Width 5.000 µs to 5.500 µs: 1,000 pulses']")
    expect("#stop", "Pulse at 460.0 ms 1 of 1,000 pulses")

    def enter_limit(field, text):
        change = "it.dispatchEvent(new Event('change', { bubbles: true }))"
        use(f"[aria-label='{field}']", f"{{ it.value = {text!r}; {change} }}")
        tab.run("new Promise(requestAnimationFrame)")

    click("[aria-label='How to judge'] button:last-child")
    expect("#verdict", "Pass")
    enter_limit("Width Min", "25 µs")
    enter_limit("Period Max", "50u")
    expect("#tally-width-min", "1,000 of 10,201 broke it")
    expect("#tally-period-max", "0 of 10,200 broke it")
    expect(".count.suspects", "1,000")
    expect("#breaches", "Width 5.000 µs, under Min 25 µs")
    expect("#verdict", "Fail")
    expect("#outside", "Zoomed in, with 1 of 10,201 pulses outside.")

    # The capture ends a sample after its last pulse, which then has no time to fall, and is cut off.
    click("[aria-label='9 samples']")
    expect("#about-capture", "Pasted samples · 1,000,051 samples at 2 MS/s · smoothed over 9 samples")
    expect("#outside", "Click a bar to visit its pulses. Heights are logarithmic.")
    expect("#statistics tbody tr:nth-child(4) > :nth-child(4)", "3.600 µs")
    expect("#tally-width-min", "1,000 of 10,200 broke it")
    click("[aria-label='Off']")
    expect("#statistics tbody tr:nth-child(4) > :nth-child(4)", "400.0 ns")
    expect("#tally-width-min", "1,000 of 10,201 broke it")

    # This takes a couple of seconds, and would take minutes if each cell were compared with the rest.
    started = time.monotonic()
    paste(", ".join((["0"] * 50 + ["40"] * 6 + ["12"] * 44) * 10_000))
    click("dialog .primary:enabled")
    expect("#band-volts", "An edge has to cross all of 2.400 V to 9.600 V.")
    expect(".doubt", "The signal rests elsewhere too, so check the levels.")
    assert time.monotonic() - started < 60
