# Captured Signal Scope

An oscilloscope for a voltage capture that you already have. It finds the usual low and high levels, measures every pulse, and takes you to the few that look unlike the rest. It opens on a million generated samples, with ten faults hidden in them.

It runs in the browser, and sends and saves nothing, so a reload brings back the generated capture. It's written in Stet, whose pages are experimental, and has been tried only in Chromium.

    stet run --watch    # serves the page, and prints its address
    stet prove          # proves the claims
    stet test           # runs the tests, which need Node 22.15 or later, and Chromium
    stet release        # writes the site to site/dist

## Using it

- **Bring samples** by pasting them or dropping a file anywhere on the page. They can be plain volts, or a scope's CSV with a column of seconds. **Generate** makes other signals, and `?samples=5000` in the address shortens the opening one.
- **Visit the suspects** with N and P, or from the list. A suspect pulse is drawn over a typical one. Runts have their own list, and any list can be downloaded as CSV.
- **Click a bar** of the histogram to visit its pulses.
- **Zoom** by scrolling or pinching, and **pan** by dragging the trace or the strip under it. Click a pulse to see its measurements.
- **Slide cursors A and B** in from the top corners. They snap to edges, and the arrow keys take one from edge to edge.
- **Set the dead band,** correct the levels, or measure the low pulses instead.

## What the words mean

| | |
|-|-|
| Edge | The signal goes from one side of the dead band to the other. The band starts out as 20% to 80% of the swing between the levels |
| Width | The time between two edges at 50%, or at the band's nearest limit if it leaves out 50% |
| Rise and fall time | From 10% to 90%, on straight lines between samples. An edge that doesn't cover both has none |
| Overshoot | How far a pulse's peak is past its level, as a share of the swing |
| Runt | It leaves the low level, enters the band, and comes back without getting out of the top. "The low level" here extends half way to the band. A *dip* is the same from the high level |
| Suspect | A runt, a dip, a pulse that crosses the band but stays short of 90%, or a pulse or gap with a measurement that few others are near. "Few" is one in fifty, or up to three in a short capture, so a fault that's commoner than that shows only in the histogram |
| Spike | A sample that's above both its neighbors, or below both, by at least a tenth of the swing between the levels in use. Being one puts it in no list. The suspect that's listed as "Spike" is an oddly narrow pulse with one sample past the band |

Samples are kept to a microvolt, within ±1000 V. They have to be evenly spaced, and times count from the first. A CSV's first channel is the one that's read.

## What shows from far out

A busy trace becomes a solid band, so suspects and spikes are marked inside it, at every zoom.

- **Runts and dips are pink, and other suspects amber,** on the screen and the strip. Where they overlap, pink is on top.
- **A spike is a blue stem with a white tip,** on the screen only. The stem starts at its nearer neighbor's voltage and goes under the suspects, and the tip goes over them. A spike that's a suspect's peak has just a tip, in that suspect's color.
- **Blue and white fade once there are over a hundred tips in view,** so that suspects stand out from noise. They never vanish.
- **A sample that sticks out by less than a tenth of the swing isn't marked,** so the band can hide it until you zoom in. The Levels panel gives that limit in volts. Nor are the first and last samples marked, or any in a flat capture.

## Its rules

These are **proved** for every capture. The proofs are about the functions in site/src/rules, for calls that return, and don't rule out a panic. The claims share five small helpers with the code, which are only tested: `Direction.upright`, `Viewport.has`, `Finding.extent`, `step_for` and `pulses_in`.

- **Rising and falling edges strictly alternate.**
- **Noise inside the dead band never adds an edge.** Every edge crosses the whole band, and every such crossing is an edge.
- **Every spike is found, and nothing else is taken for one.**
- **Every spike in view is marked out to its voltage, at every zoom,** and its mark has no voltage that the signal doesn't pass through in that column. How wide a column or a mark is, which color it gets, which is on top, and turning them into the picture are only tested. That the colors are easy to tell apart was judged by eye.
- **No sample is dropped, at any zoom.** Every sample in view is within the lowest and highest voltage of one of the columns to be drawn, and the voltage scale has room for them all. Turning those columns into the picture is only tested.
- **Every suspect in view is drawn out to its peak,** on the screen and the strip. Each of its samples that's in view is within one of the shapes to be colored. Marks that share a column are joined only where their voltages meet, and joining adds no voltage. Where a suspect begins and ends, how wide a joined mark is, that nothing else is colored, and turning the shapes into the picture are only tested.
- **Pulses that either end cuts off are left out.** Every measured pulse has both its edges in the capture, and there are as many pulses as leading edges that have another edge after them. The arithmetic of the statistics is only tested.
- **Every runt is found, and nothing else is called one,** for the three voltages that define a runt. Working those out from the levels is only tested.
- **Every measured value is in exactly one bar** of the histogram, and a bar's count is the length of the list that a click visits. Filling that list is only tested.
- **A cursor snaps to the nearest edge on the screen,** if there is one, and the screen never leaves the capture.

These are **only tested:** finding the levels, the values of the measurements, choosing the suspects, reading and writing text, and everything that the page draws or does. The page tests read back figures, lists and paths, and compare them with answers that were worked out by hand.

## The code

site/src/rules has plain functions and their claims, site/src/state has the page's vars, and site/src/views draws them. The page tests are directly in site/src.

The page uses Stet's look, data tables, gestures, dialogs, tabs, popover, tooltips, shortcuts, range slider, uploads and icons. It leaves out:

- extra/zoomable, which enlarges a finished picture both ways. A trace has to be redrawn from its samples, and zooms only in time.
- extra/panes, since the panels rearrange for a phone or a tablet, and panes keep their direction.
- toasts, since each message belongs beside the field that it's about.
