#!/usr/bin/env python3
"""Checks that spikes and suspects are painted, in the colors that README.md gives them.

It works out where to look from the samples alone, and reads no path or style.
"""
import collections
import colorsys
import math
import sys

sys.dont_write_bytecode = True
from support.chromium import open_tab

LAST = 1_000_000
MIDDLE = LAST // 2  # The zoom button keeps this sample where it is.

# How far a mark's color has to be from what's around it, where black and white are 442 apart.
CLEAR, FADED, FAINT = 100, 80, 25

HUES = {"amber": (25, 50), "green": (135, 170), "blue": (200, 240), "pink": (330, 355)}

failures = []


def name_of(pixel):
    hue, saturation, value = colorsys.rgb_to_hsv(*(part / 255 for part in pixel))
    if value > 0.85 and saturation < 0.25:
        return "white"
    if value > 0.2 and saturation > 0.4:
        for name, (least, most) in HUES.items():
            if least <= 360 * hue <= most:
                return name
    return None


def element(selector):
    return f"document.querySelector({selector!r})"


class Scope:
    """Shows the whole of a 3.3 V clock, whose middle is half way through 250 samples at `level`."""

    def __init__(self, tab, title, level, changes):
        self.tab, self.title, self.zooms = tab, title, 0
        volts = [level if (at + 125) % 500 < 250 else 3.3 - level for at in range(LAST + 1)]
        for at, value in changes.items():
            volts[at] = value
        margin = (max(volts) - min(volts)) / 16
        self.bottom, self.top = min(volts) - margin, max(volts) + margin

        text = "\n".join(map(str, volts))
        tab.run(f"""{{
            const clipboardData = new DataTransfer()
            clipboardData.setData("text/plain", {text!r})
            const paste = new ClipboardEvent("paste", {{ clipboardData, bubbles: true }})
            {element("h1")}.dispatchEvent(paste)
        }}""")
        tab.wait_until(element("dialog .primary:enabled"))
        tab.run(element("dialog .primary") + ".click()")
        tab.wait_until("!" + element("dialog .primary"))
        self.press("Show the whole capture")

    def press(self, label):
        """Returns False if the button is disabled."""
        button = element(f'button[aria-label="{label}"]')
        if self.tab.run(f"{button}.matches(':disabled, [aria-disabled=true]')"):
            return False
        self.tab.run(f"{button}.click(); new Promise(requestAnimationFrame)")
        return True

    def every_zoom(self):
        yield
        while self.press("Zoom in"):
            self.zooms += 1
            yield
        assert self.zooms == 17, self.zooms

    def expect(self, color, volts, at=MIDDLE, on="#screen", contrast=CLEAR, rows=3):
        """Within a few pixels, there's one of that color, unlike most at that height."""
        box = self.tab.run(element(on) + ".getBoundingClientRect().toJSON()")
        in_view = max(10, LAST / 2**self.zooms)
        x = round(box["x"] + box["width"] * (0.5 + (at - MIDDLE) / in_view))
        y = int(box["y"] + box["height"] * (self.top - volts) / (self.top - self.bottom))
        seen = set()
        for row in self.tab.pixels(0, y - rows // 2, round(box["right"]) + 3, rows):
            [(usual, _)] = collections.Counter(row[round(box["x"]) :]).most_common(1)
            seen |= {pixel for pixel in row[x - 3 : x + 3] if math.dist(pixel, usual) >= contrast}
        if not any(color in ("any mark", name_of(pixel)) for pixel in seen):
            failures.append(
                f"{self.title}: after {self.zooms} zooms, {on} lacks {color} at {volts} V. "
                f"What stands out there is {sorted(seen)}."
            )


def three_wide(at, volts):
    """A fault that isn't a spike, so that no tip can stand in for its own mark."""
    return {at - 1: volts, at: volts, at + 1: volts}


def each_mark_stands_out_from_the_band(tab):
    # The spike in the middle has a taller runt in its column, and the odd one is under a dip.
    spikes = {1: 0.6, MIDDLE: 0.6, MIDDLE + 10: 2.0, 700_000: 2.8, LAST - 1: 0.6}
    suspects = {**three_wide(200_000, 2.0), **three_wide(300_000, 2.8), 700_130: 1.3}
    scope = Scope(tab, "One of each", 0, {**spikes, **suspects})
    for on in ["#screen", "#overview"]:
        scope.expect("green", 1.65, at=100_000, on=on, contrast=0)
        scope.expect("pink", 2.0, at=200_000, on=on)
        scope.expect("amber", 2.8, at=300_000, on=on)
    for at in [1, LAST - 1]:
        scope.expect("blue", 0.3, at=at)
    for at in [1, MIDDLE, LAST - 1]:
        scope.expect("white", 0.58, at=at)
    scope.expect("pink", 1.98)
    scope.expect("amber", 2.78, at=700_000)


def a_spike_shows_at_every_zoom(tab):
    for level, peak, stem, tip in [(0, 0.6, 0.3, 0.58), (3.3, 2.7, 3.0, 2.72)]:
        scope = Scope(tab, f"A spike from {level} V", level, {MIDDLE: peak})
        for _ in scope.every_zoom():
            scope.expect("blue", stem)
            scope.expect("white", tip)


def a_spike_shows_at_every_zoom_of_a_smoothed_trace(tab):
    scope = Scope(tab, "A smoothed spike", 0, {MIDDLE: 0.6})
    assert scope.press("9 samples")
    for _ in scope.every_zoom():
        scope.expect("blue", 0.3)
        scope.expect("white", 0.58)
    assert scope.press("Off")


def a_suspect_shows_at_every_zoom(tab):
    for title, peak, color in [("A runt", 2.0, "pink"), ("An odd pulse", 2.8, "amber")]:
        scope = Scope(tab, title, 0, three_wide(MIDDLE, peak))
        for _ in scope.every_zoom():
            # From close up each sample has a green dot, so this looks between two.
            scope.expect(color, peak, at=MIDDLE + 0.5)


def a_dip_does_not_hide_an_odd_peak(tab):
    faults = {**three_wide(MIDDLE + 10, 2.8), **three_wide(MIDDLE + 130, 1.3)}
    scope = Scope(tab, "Under a dip", 0, faults)
    for on in ["#screen", "#overview"]:
        scope.expect("amber", 2.8, on=on, rows=5)


def neither_color_hides_the_other(tab):
    amber = three_wide(10, 2.8)
    pink = {**three_wide(100, 2.0), **three_wide(130, 1.3)}  # These two cover every voltage.
    for lone, burst in [(amber, pink), (pink, amber)]:
        faults = {MIDDLE + at: volts for at, volts in lone.items()}
        for cycle in range(MIDDLE - 8000, MIDDLE + 8000, 500):
            faults |= {cycle + at: volts for at, volts in burst.items()}
        scope = Scope(tab, "In a burst of the other color", 0, faults)
        for on in ["#screen", "#overview"]:
            for volts in [0.5, 1.3, 2.0, 2.8]:
                scope.expect("amber", volts, on=on, rows=5)
                scope.expect("pink", volts, on=on, rows=5)


def a_spike_shows_though_a_surge_flattens_it(tab):
    scope = Scope(tab, "A surge", 0, {200_000: 500.0, MIDDLE: 0.6})
    scope.expect("blue", 0.3)


def noise_fades_the_spikes_but_none_vanishes(tab):
    # The first third has spikes of every height that stays out of the dead band.
    noise = {at: 0.34 + at % 31 / 100 for at in range(2, LAST // 3, 2) if (at + 100) % 500 < 200}

    # A solid burst of runts covers the stem of the spike that's among them, so only its tip shows.
    runts = {at: 2.0 for at in range(700_010, 900_000, 500)}
    scope = Scope(tab, "Noise", 0, {**noise, **runts, MIDDLE: 0.6, 800_000: 0.6})
    scope.expect("blue", 0.3, contrast=FADED)
    scope.expect("any mark", 0.58, at=800_000, contrast=FAINT)


with open_tab("/?samples=100") as tab:
    tab.wait_until(element("#screen"))
    for width, is_dark in [(375, True), (1280, False)]:
        tab.resize(width, 800)
        tab.set_dark_mode(is_dark)
        each_mark_stands_out_from_the_band(tab)
        neither_color_hides_the_other(tab)

    a_spike_shows_at_every_zoom(tab)
    a_spike_shows_at_every_zoom_of_a_smoothed_trace(tab)
    a_suspect_shows_at_every_zoom(tab)
    a_dip_does_not_hide_an_odd_peak(tab)
    a_spike_shows_though_a_surge_flattens_it(tab)
    noise_fades_the_spikes_but_none_vanishes(tab)

sys.exit("\n".join(failures) or 0)
