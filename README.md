# Captured Signal Scope

An oscilloscope for a voltage capture that you already have. It finds the usual low and high levels, measures every pulse, and takes you to the few that look unlike the rest. It opens on a million generated samples, with ten faults hidden in them.

It runs in the browser, and sends and saves nothing, so a reload brings back the generated capture. It's written in Stet, whose pages are experimental, and has been tried only in Chromium.

    stet run --watch       # serves the page, and prints its address
    stet prove             # proves the claims
    stet test              # runs the tests, which need Node 22.15 or later, and Chromium
    stet test --scripts    # also checks the built page, which needs Python 3.10 or later
    stet release           # writes the site to site/dist

## Using it

- **Bring samples** by pasting them or dropping a file anywhere on the page. They can be plain voltages, or a scope's CSV with a column of times. The dialog says which units it took, and keeps the samples until you press Measure or Cancel. **Generate** makes other signals, and `?samples=5000` in the address shortens the opening one.
- **Choose a channel** in the dialog, if the table has several. Each goes by its heading, or by its number if it has none. Each new file starts at its first, and so does typed text if several of its lines change at once. If one is refused, another can still be chosen, and a corrected rate stays.
- **Visit the suspects** with N and P, or from the list. A suspect pulse is drawn over a typical one. Runts have their own list, and any list can be downloaded as CSV.
- **Judge by your own limits** by switching from Automatic to **My limits**, and entering those of the datasheet. The page then says whether the board passes.
- **Click a bar** of the histogram to visit its pulses.
- **Zoom in on the chosen bar** with its button or Z, as often as that parts its pulses, down to bars that span about a thousandth of their value. They're drawn as if they were all there were, and the panel counts those outside. Suspects, amber parts and statistics still come from the whole capture. **Whole** or H goes back, and so does a new capture, another measure, other levels, another dead band, another choice of Smooth, or switching between high and low pulses.
- **Zoom** by scrolling or pinching, and **pan** by dragging the trace or the strip under it. Click a pulse to see its measurements.
- **Slide cursors A and B** in from the top corners. They snap to edges, and the arrow keys take one from edge to edge, or in small steps if snapping is off.
- **Set the dead band,** correct the levels, or measure the low pulses instead.
- **Smooth a noisy capture** over 3, 5 or 9 samples, in the Levels panel.

## What the words mean

| | |
|-|-|
| Levels | The two voltages where the signal rests longest, however narrow its pulses, or the usual extremes of one that doesn't rest, such as a sine. That's a guess, which can be corrected, and [Levels](#levels) gives its ties and limits |
| Edge | The signal goes from one side of the dead band to the other. The band starts out as 20% to 80% of the swing between the levels |
| Width | The time between two edges at 50%, or at the band's nearest limit if it leaves out 50% |
| Period | From a pulse's leading edge to the next leading edge, timed as widths are, even if that next pulse is cut off. Without that edge it has none. The *frequency* is one over the median period |
| Duty cycle | A pulse's width as a percentage of its period. Every download ends with `period_s` and `duty_percent`, which are empty for gaps, runts, dips and a pulse with no period |
| Rise and fall time | From 10% to 90%, on straight lines between samples. An edge that doesn't cover both has none |
| Overshoot and undershoot | How far a peak is above the high level, or below the low one, as a share of the swing. High pulses are measured for overshoot, and low ones for undershoot. A download has the column `overshoot_percent` or `undershoot_percent`, or both if its list has both |
| Runt | It leaves the low level, enters the band, and comes back without getting out of the top. "The low level" here extends half way to the band, rounded down to a whole percent. A *dip* is the same from the high level |
| Suspect | Under Automatic, a runt, a dip, a pulse that crosses the band but stays short of 90%, or a pulse or gap with a measurement that few others are near. "Few" is one in fifty, or up to three in a short capture, so a fault that's commoner than that shows only in the histogram. A gap's width isn't judged if an odd pulse beside it, or the runts in it, could account for that width. Periods and duty cycles aren't judged |
| Spike | A captured sample that's above both its neighbors, or below both, by at least a tenth of the swing between the levels in use. Being one puts it in no list. The suspect that's listed as "Spike" is an oddly narrow pulse with one sample past the band |

Samples are kept to a microvolt, within ±1000 V after converting their unit. They have to be evenly spaced, so that no stretch is off by more than a sample and 1%. Times count from the first. Percentages are rounded to the nearest tenth, and a download's overshoot and undershoot to the nearest hundredth. A median or a standard deviation comes from values that were cut to a hundredth.

## Levels

- **A signal rests at a voltage** if it holds still there, but for noise, for three samples or more at a time. Slopes, ringing and a sine's crests aren't rests. Pulses of one or two samples still give a level, which is where they usually are on their side of the middle.
- **Voltages within a tenth of their whole span count as one,** and its level is the commonest of them. The span leaves out the highest and lowest twentieth of the samples, or fewer if the pulses are rare.
- **If it rests at three or more, each for over a twentieth of the capture,** the levels are the two where it rests longest. The Levels panel and the verdict then warn that it rests elsewhere too, until a level is typed, even the one that was found. **Find again** brings the warnings back.
- **A tie** goes to the voltage that's further from the middle of the span, and then to the lower. Between voltages that count as one, it may go either way.
- **Rare excursions are glitches,** unless what's under them looks like a noisy baseline. For example, two surges of 25 swings, or of ten on a signal under 0.7 V, are taken for its pulses, as are eight smaller ones on a signal that hardly rests.

The guess can be wrong, and then a bad board can pass. Typing the levels mends each of these:

- **Runts that outlast the good pulses become High.** There's no warning if either kind takes a twentieth of the capture or less, or is under three samples wide.
- **A swing that's under a tenth of the span is lost,** with no warning, as when a clock from 3.3 V to 3.6 V has a long dropout to 0 V.
- **A third rest may be missed** if its noise is over about 2% of the span, if it droops, or if the signal spends over a third of its time between rests.
- **A pulse with no flat top** may get a level on its slope, and a slow wave that spans under about twenty of a digitizer's codes may be taken for several rests.
- **In heavy noise, one tall spike can become a level,** and Smooth then keeps it.

This must always hold: a plain two-level capture gets its two levels, with no warning that it rests elsewhere.

## Smooth

- **Each sample becomes the mean of 3, 5 or 9 captured samples,** centered on it, to the nearest microvolt. Beyond the ends of the capture, its first and last samples stand in for the missing ones. That slows the edges.
- **The trace and the cursors' voltages show the smoothed signal.** The edges, measurements, runts, suspects, verdict and downloads come from it too, by the same rules. The line that describes the capture then says so, as in "smoothed over 5 samples".
- **The levels stay those that Off finds,** a sine's too, even if flattened pulses then become runts. They come from the smoothed samples only if Off calls them unclear and the noise is heavy. That's when the signal turns at least once in ten samples, and mostly moves a tenth to two thirds of Off's swing between turns.
- **Spikes are still marked as they were captured,** since a single-sample spike has to show at every zoom. Each is a blue stem with a white tip that stands out of the smoothed trace, and the voltage scale keeps room for it.
- **Changing it keeps** the view, the cursors' times, the dead band, the limits and each level that was typed. It ends the histogram's zoom. As with another dead band, a list that's narrowed to a bar stays so until **Show all pulses**.
- **A level that wasn't typed is the one that's found,** even if the other was typed. If that would leave Low less than 0.1 mV under High, it's what it was when the other was typed.
- **The page opens on Off.** The choice outlasts a new capture and Generate, but not a reload.
- **A change measures the whole capture again,** which takes up to as long as pressing Measure does: some 0.15 s for a million samples, and 0.5 s for four million.

These must always hold:

- With Smooth off, every result is exactly what it would be if Smooth had never been on.
- Smoothing changes neither the number of samples nor their times.
- Smooth never changes a level that Off finds clearly.

## My limits

- **Each limit is optional.** Width, Period, Duty cycle, Rise time and Fall time have a Min and a Max, which judge the High or Low pulses that are chosen. Gap width has both too, for the gaps between those. Overshoot, Undershoot and Runt size have just a Max. The first two cover pulses and gaps alike, and Runt size is how far a runt or dip gets from its level, as a percentage of the swing.
- **Type a time** as "45 ns", "1.2u" or "2e-6", where a bare number is seconds, and a percentage with or without "%". It counts once you press Enter or leave the field, and an empty field has no limit. Unreadable text, a negative value, or a Min above its Max is refused beside the field, which goes back to the limit that's still in force.
- **The suspects** are each whole pulse or gap that breaks a limit, weak pulses, shallow gaps, and each runt or dip that's over the Max for Runt size, or all of them if there's none. The Runts list keeps every runt.
- **A value equal to its limit passes.** Values are judged before they're rounded for display, and one that would look equal to its limit gets more digits. A missing measure isn't judged, nor is a pulse or gap that the capture cuts off.
- **A suspect's row** gives the first limit that it broke, in the order above, and selecting it shows them all above the screen. A weak pulse or a shallow gap is called that only if it breaks none. A bar's amber part is its pulses that break a limit on that measure.
- **The verdict** is "Fail" if there's any suspect. Otherwise it's "Pass", or "Nothing to judge" if there's no whole pulse. Each limit shows how many broke it, of how many it judged.
- **Limits and the way of judging outlast** a new capture, Generate, and any change of levels, dead band or polarity, but not a reload. A time stays the same time at another sample rate. Changing either keeps the view, the cursors and the histogram's zoom.
- **A capture with no suspects opens on its list of pulses.** If a limit or the switch then makes some, the list goes to them, unless you've chosen a list or a bar since.
- **Times are measured to a thousandth of a sample, at the rate that the dialog showed.**
- **In a window under 1,240 pixels wide, the list goes below the screen,** to leave room for the limits.
- **A change of limit judges the whole capture again.** That takes under 0.2 s for 10,000 pulses. For 500,000 it takes 1 to 3 s, or 6 s if every pulse and gap is a suspect.

These must always hold:

- Under My limits, everything that breaks a limit is a suspect exactly once, and nothing else is, apart from the weak pulses, shallow gaps, runts and dips named above.
- Raising a Min or lowering a Max never removes a suspect.
- Limits change no edge, measurement, statistic or list of runts.

## A file's cells

- **A table's separator is the one after its times:** a semicolon, a tab, a comma, or else spaces. With semicolons or tabs, a comma is a decimal mark. A cell is all that lies between two separators, or within its quotes on one line, and belongs to the heading above it.
- **A column of text is no channel.** That's judged from the first twenty rows and twenty more throughout. Values such as "20 mV" or "3,300" don't count as text, so their column is offered, and refused. If one channel is left, the dialog names it.
- **A time, or a cell that's measured, has to be one number and nothing else,** or its line is refused. So is a row that lacks a value that the first row has, or that has a cell more or less and its numbers in other columns.
- **A list is refused if it lacks a value between its first sample and its last.** That's an empty cell, a blank line, or a spreadsheet's error such as #N/A. A separator that ends a line, a column at the side that's empty throughout, and a comment that starts with # are harmless.
- **Three or more columns with no headings, text or rising times** are read as one list that's wrapped, and the dialog says so.

This must always hold: every sample is the whole value of its own cell in the chosen column, and none goes missing in between. Otherwise the file is refused.

## A file's headings

- **A comma or a semicolon within a heading's quotes belongs to that heading,** whatever parts the columns. A lone quote, as in `5" lead`, is just a character.
- **Where spaces part the columns, so does one within round brackets,** as in `v(a,b)`. Such brackets are never split, even at a space.
- **Over such columns, any other commas or semicolons part the headings if that gives one for each column.** A heading may be blank, but a separator that ends a line with wide gaps adds none. Semicolons are tried first, then tabs, and then commas. If none does, but splitting at spaces does, then spaces part them. Otherwise the first of those three that's in the line parts them anyway, from the left.
- **Headings that spaces part are split** at wide gaps, after brackets, between words, or around quotes as well as after brackets, whichever first gives one for each column. If none does and nothing else parts them, the channels go by their numbers, and the voltages are taken as volts.

That's still a guess, and a wrong one puts the wrong name or unit on a channel. Quoting the heading mends each of these:

- **Over just two columns, `Time (us)   CLK, pin 3 (mV)` is split at its comma.** So is any line whose commas happen to give one heading for each column.
- **Where spaces part the headings but not the columns,** a comma that isn't in quotes is taken to part them, even the one in `v(a,b)`.
- **Between single spaces, a heading of several words may be split in the wrong place,** as `Probe (10x) tip (mV)` may be.

This must always hold: a quoted heading names its own column and gives its unit, whatever commas or semicolons are in it.

## A file's units

- **Only the last line of headings that isn't blank gives units.** A unit is in round or square brackets at the end of its column's heading, as in "CH1 (mV)" or just "[us]". A list of voltages can have one too.
- **Times may be in s, ms, us, µs, ns or ps, and voltages in V, mV, uV or µV,** with capitals as shown. With anything else, such as "(kV)", "(mv)" or "mV" without brackets, or with nothing, a column is in seconds or volts.
- If that line doesn't tell the channels apart by name, as with "(us),(mV),(V)", their names come from the line above.
- A µ may also be the Greek letter, and a file that isn't in UTF-8 is read as Latin-1.

## Limits that the owner has accepted

- **Nothing outlasts a reload, and no capture outlasts Generate.** Either replaces the capture without asking, along with corrected levels and the cursors.
- **A fault as common as one in twenty isn't an automatic suspect.** Look for it in the histogram, or set a limit.
- **Nor is a clock that stops for good,** since an idle line looks the same.
- **Rare pulses get no warning when runts outlast them,** so the runts become High, as [Levels](#levels) says. Typing High mends that, as it does a tall spike in heavy noise.
- **Noise that reaches the dead band counts as runts,** until the band is raised.
- **Spikes' tips are faint in heavy noise.**
- **A phone's list doesn't follow the selection.** It scrolls there only in a window that's wide enough to have it beside the screen.
- **A file's rate is suggested to seven digits,** so ten steps of 3 µs are 30.000003 µs, which breaks a Max of 30 µs. Typing the rate to fifteen digits mends that.
- **The choices under My limits** stand as they're described above.
- **Very busy captures are slower.** 500,000 pulses take about 2 s to open, and with 112,000 suspects a frame takes about 50 ms.

## Known limits

These can still give a wrong answer, as can the guesses at the [levels](#levels) and at [a file's headings](#a-files-headings). REVIEWS.md has inputs for most.

- **A scope's settings beside the samples aren't understood.** Every line before the first that starts with a number is skipped as a heading, with any samples on it, and a start or an increment there is ignored.
- **Indexes are taken for seconds,** so correct the rate if the first column counts samples.
- **A paste of over 20,000 characters replaces what's in the Samples field,** including a heading with its unit.
- **One long line is always a list,** with no warning, even if it's pairs of times and voltages, or has decimal commas between spaces.
- **Between tabs or semicolons, 3,300 is 3.3.**
- **A runt that starts on a slow edge's tail is in no list,** since it didn't leave the low level.
- **Overshoot and undershoot aren't judged before the first edge or after the last.**
- **Rounding can break a limit that's met exactly,** as when a width of 50 µs is measured as 50.001 µs.
- **A Pass doesn't say that a limit judged nothing, or that the signal was smoothed,** though Smooth can remove a short fault.
- **In heavy noise, a smoothed level can stay in use with Off,** if a typed level would cross the one that Off finds.

## What shows from far out

A busy trace becomes a solid band, so suspects and spikes are marked inside it, at every zoom.

- **Runts and dips are pink, and other suspects amber,** on the screen and the strip. Where they overlap, they alternate in stripes. A runt or dip that's within the Max for Runt size isn't a suspect, and is marked only if it's a spike.
- **A spike is a blue stem with a white tip,** on the screen only. The stem starts at its nearer neighbor's voltage and goes under the suspects, and the tip goes over them. A spike that's a suspect's peak has just a tip, in that suspect's color, unless Smooth is on.
- **Blue and white fade once there are over a hundred tips in view,** so that suspects stand out from noise. They never vanish.
- **A sample that sticks out by less than a tenth of the swing isn't marked,** so the band can hide it until you zoom in. The Levels panel gives that limit in volts. Nor are the first and last samples marked, or any in a flat capture.

## Its rules

The proofs are about the functions in site/src/rules that the page calls, and hold for every capture. They share these limits:

- **Finding the levels isn't proved,** and it can go wrong, as [Levels](#levels) says. The edges, measurements, runts, suspects and verdict all follow the levels. So with wrong levels, every rule below still holds, but a bad board can pass.
- **With Smooth on, the rules are about the smoothed samples,** apart from those on spikes. A short fault that smoothing removes isn't listed or judged.
- **The page itself is only tested:** that it gives those functions the right values, shows their answers, and draws each mark in its place and color.
- **They don't rule out a panic.**

| Proved | Where it stops, and tests take over |
|-|-|
| **Each smoothed sample is the mean that's described above,** to the nearest microvolt. It's never above the highest sample that went into it, or below the lowest. **Smoothing changes neither the number of samples nor the rate,** so their times stay | That the trace, the cursors and the results use the smoothed samples, and the spikes' marks the captured ones. What a change of Smooth keeps and ends |
| **Off leaves every sample as it was captured** | That going back to Off brings back the earlier results. It may keep a smoothed level, if a typed level would cross the one that Off finds |
| **Smooth changes neither levels that Off finds clearly, nor whether they get a warning.** There are levels with Smooth on just if there are with Off | That a sine keeps its levels, and that under heavy noise they come from the smoothed samples |
| **A typed level stays, whatever levels are found.** One that wasn't typed is the one that's found, if that leaves Low at least 0.1 mV under High | Which level is used when the found one is too close, or none is found |
| **Rising and falling edges strictly alternate.** | |
| **Noise inside the dead band never adds an edge.** Every edge crosses the whole of the chosen band, and every such crossing is an edge | |
| **Every whole pulse is measured, once and in order,** and so is every gap. Its width, period, duty cycle and overshoot or undershoot are as defined above | The values of rise and fall times |
| **Pulses that either end cuts off are left out.** The statistics and the list of pulses have just the whole ones, and no suspect is cut off. The count of those left out is the number with just one edge in the capture. The statistics' Min and Max are the least and greatest values, and no more than half the values are on either side of the median | The standard deviation, the frequency, and that a median is half way between two middle values |
| **Every runt and dip is found, once and in order, with its peak, and nothing else is called one.** The list of runts has just the runts | |
| **Under Automatic, the suspects are in order of time,** and include every runt, every dip, and just those pulses that were judged odd | Judging a pulse or a gap odd, that every odd gap is listed, and that no suspect is listed twice |
| **Under My limits, whatever breaks a limit is a suspect exactly once,** and so is each weak pulse and shallow gap, and each runt or dip if Runt size has no Max. Nothing else is, and they're in order of time. A value that equals its limit passes, and one that's beyond it by a part in a trillion doesn't | Reading a typed limit, and that rounding never makes an equal value break it. A suspect's name, the order and wording of its broken limits, and the amber parts |
| **Raising a Min or lowering a Max never removes a suspect.** Nor does adding a limit, except a first Max for Runt size | |
| **Limits change neither the list of runts nor that of pulses.** Edges, measurements and statistics come from functions that aren't given the limits | That the view, the cursors and the zoom stay |
| **Each limit's tally counts just what it judged and what broke it.** The verdict is "Fail" just if there's a suspect, and "Pass" just if there's none and a whole pulse | |
| **Setting one limit changes no other, and a refusal changes none** | What's refused: a Min above its Max, and unreadable or negative text |
| **Next and Previous skip nothing, and go round from one end of the list to the other,** if no two of its entries start at the same time | That no two do, and that the one they go to becomes the selection |
| **Every measured value is in exactly one bar** of the histogram. The bars adjoin and are equally wide. Each counts just its own pulses, which are those that a click lists | How many bars there are, and their amber parts |
| **At any zoom of the histogram, every measured pulse is in exactly one bar or is counted as outside,** and never both. Each bar counts just the pulses that a click lists | That the bars are sized for just the chosen bar's pulses, when zooming in is disabled, what ends a zoom, and that it changes no statistic or suspect |
| **No sample in view is dropped, at any zoom.** The trace is made of columns, each under a thousandth of the screen wide, that run from their lowest sample to their highest. The voltage scale has room for them all | |
| **Every spike is found, and nothing else is taken for one.** Each goes on to be marked in some color | Which color it gets, and so whether it has a stem |
| **Every spike in view is marked out to its voltage, at every zoom.** A stem covers the whole spike, up to the screen's height, and a tip as much of its end as fills an eightieth of that height. A stem spans under 1/500 of the screen's time, and a tip under 1/250. Both cover only voltages that a spike passes within that time | Which mark is on top |
| **Every suspect in view is drawn out to its peak,** in columns that are under a thousandth of the screen wide. Those columns cover only voltages that a suspect passes at that time | |
| **A cursor snaps to the nearest edge on the screen,** if there is one | Turning the pointer's place into a time, and the arrow keys' steps from edge to edge |
| **Without snapping, an arrow key moves a cursor its own way,** until it stops at the capture's end | The size of the step |
| **Zooming and panning never take the screen off the capture.** | That a new capture resets the screen, which the page tests check after every event |

Where a claim calls a function of the code's, such as `Gates.new` or `Viewport.has`, other claims fix that function's answer. The two exceptions are only tested: `Plot.shapes`, which writes a path, and `are_crossed`, which compares a Min with its Max.

Reading and writing text, the generator, and all else that the page does are **only tested:**

- **Generated tests** compare smoothed samples and rise and fall times with slow models, and the suspects and tallies under My limits with one that has no floats and is given many ties. They read paths and CSV files back, and bound the number of bars. They also look for the levels of simulated boards, with runts, ringing, several rests and Smooth, and for a stalled clock among other faults. They write one signal in any column and listed units, and among columns of text, and want exactly the same samples back. They put commas, semicolons, quotes and brackets in headings, and want each to name its own column and give its unit. They spoil or remove a value in a table or a list, and want a refusal. They check each "overshoot" and "undershoot" against its peak's voltage, and try every zoom of a histogram.
- **Page tests** read back figures, lists and paths, and compare them with answers that were worked out by hand.
- **site/test/painted_marks.py** pastes a million samples into the built page, and reads its pixels. Each kind of mark has to have its color and stand out from the band, on a phone and a laptop, and pink and amber mustn't hide each other. On the laptop it also tries every step of the zoom, a smoothed spike, heavy noise and a huge surge. It doesn't judge color blindness.
- **site/test/million_rows.py** takes a million rows through the built page, with their units, a second channel, a bar's zoom, two limits and Smooth, and then a million values on one line.

The limits on a type, such as that a capture has two samples and that the levels are 0.1 mV apart, are **checked at run time** wherever the compiler hasn't proved them.

## The code

site/src/rules has plain functions and their claims, site/src/state has the page's vars, and site/src/views draws them. The page tests are directly in site/src.

The page uses Stet's look, data tables, gestures, dialogs, tabs, popover, tooltips, shortcuts, range slider, uploads and icons. It leaves out:

- extra/zoomable, which enlarges a finished picture both ways. A trace has to be redrawn from its samples, and zooms only in time.
- extra/panes, since the panels rearrange for a phone or a tablet, and panes keep their direction.
- extra/data_table for the limits, which are a form's fields and not rows to sort or select.
- toasts, since each message belongs beside the field that it's about.
