# Captured Signal Scope

This web page is an oscilloscope for a voltage capture that you already have. If a board misbehaves once in a million samples, it helps you find where. It finds the usual low and high levels, measures every pulse, and takes you to the few that look unlike the rest. It can also tell you whether the board meets the limits in its datasheet.

It runs in your browser, and sends and saves nothing. It's written in Stet, whose pages are experimental, and has been tried only in Chromium.

## Start it

You need Stet, and Node 22.15 or later. Run this in the project's folder, and open the address that it prints:

    stet run --watch

The page opens on a million generated samples, with ten faults hidden in them. Press N to go to the next one, and P to go back.

## Measure a capture

1. Press **Paste or open samples**.
2. Paste these voltages into the Samples field:

       0 0 0 3.3 3.3 3.3 0 0 0 1.5 1.5 0 0 0 3.3 3.3 3.3 0 0 0

3. Leave the sample rate at 1 MS/s, and press **Measure**.

The page finds levels of 0 V and 3.3 V, and 2 whole pulses that are each 3.000 µs wide. It lists one suspect, which is a runt at 45.5% of the swing. That's the bump to 1.5 V, which started to rise and fell back.

To measure your own capture, paste it or drop its file anywhere on the page. It can be plain voltages, or a scope's CSV with a column of times. Check that the dialog took the right channel, units and rate, and then that the page found the right levels. For a Pass or a Fail, switch from Automatic to **My limits**, and type in those of your datasheet.

## What's proved, and what's only tested

Once the samples are read and the levels are known, the main rules are proved for every capture. They cover finding the edges, pulses and runts, measuring widths and overshoot, judging by your limits, smoothing, the histogram, and showing a spike at every zoom. [The rules that must always hold](#the-rules-that-must-always-hold) say exactly where each proof stops.

The rest is only tested. That includes reading a file, finding the levels, the values of rise and fall times, and deciding which pulses are odd under Automatic. It also includes the page itself: that it gives the proved functions the right values, shows their answers, and draws each mark in its place and color.

The levels are a guess, and every result follows them. With wrong levels the proved rules still hold, but a bad board can pass, so correct them if they look wrong. [Known limits](#known-limits) lists this and the other ways to get a wrong answer.

# Reference

## The controls

- **The dialog for samples** says which units it took, and keeps the samples until you press Measure or Cancel. **Generate** makes other signals, and `?samples=5000` in the address shortens the opening one.
- **Choose a channel** in that dialog, if the table has several. Each goes by its heading, or by its number if it has none. Each new file starts at its first, and so does typed text if several of its lines change at once. If one is refused, another can still be chosen, and a corrected rate stays.
- **Visit the suspects** with N and P, or from the list. A suspect pulse is drawn over a typical one. Runts have their own list, and any list can be downloaded as CSV.
- **A capture with no suspects opens on its list of pulses.** If a limit or the switch to My limits then makes some, the list goes to them, unless you've chosen a list or a bar since.
- **Click a bar** of the histogram to visit its pulses. **Zoom in on it** with its button or Z, as often as that parts its pulses, down to bars that span about a thousandth of their value. They're drawn as if they were all there were, but suspects, amber parts and statistics still come from the whole capture. **Whole** or H goes back.
- **Zoom the screen** by scrolling or pinching, and **pan** by dragging the trace or the strip under it. Click a pulse to see its measurements.
- **Slide cursors A and B** in from the top corners. They snap to edges, and the arrow keys take one from edge to edge, or in small steps if snapping is off.
- **Correct the levels, set the dead band or choose Smooth** in the Levels panel. You can also measure the low pulses instead of the high ones.

### What a change keeps

- **Nothing outlasts a reload,** which brings back the generated capture, with Smooth off.
- **A new capture or Generate** replaces the capture without asking, along with typed levels and the cursors. Smooth, the limits and the way of judging stay. A limit on a time stays the same time at another sample rate.
- **Other levels, another dead band, another choice of Smooth, or a switch between high and low pulses** keeps the limits and the way of judging. It ends the histogram's zoom, as a new capture or another measure does.
- **Another choice of Smooth** also keeps the view, the cursors' times, the dead band and each typed level. As with another dead band, a list that's narrowed to a bar stays so until **Show all pulses**.
- **Another limit or way of judging** keeps the view, the cursors and the histogram's zoom.

## What the words mean

| | |
|-|-|
| Levels | The two voltages where the signal rests longest, however narrow its pulses, or the usual extremes of one that doesn't rest, such as a sine. The *swing* is the distance between them |
| Edge | The signal goes from one side of the *dead band* to the other. The band starts out as 20% to 80% of the swing |
| Width | The time between two edges at 50%, or at the band's nearest limit if it leaves out 50% |
| Period | From a pulse's leading edge to the next leading edge, timed as widths are, even if that next pulse is cut off. Without that edge it has none. The *frequency* is one over the median period |
| Duty cycle | A pulse's width as a percentage of its period |
| Rise and fall time | From 10% to 90%, on straight lines between samples. An edge that doesn't cover both has none |
| Overshoot and undershoot | How far a peak is above the high level, or below the low one, as a share of the swing. High pulses are measured for overshoot, and low ones for undershoot |
| Runt | It leaves the low level, enters the band, and comes back without getting out of the top. "The low level" here extends half way to the band, rounded down to a whole percent. A *dip* is the same from the high level |
| Weak pulse | A pulse that crosses the band but stays short of 90%. A gap that does so is *shallow* |
| Suspect | Under Automatic, a runt, a dip, a weak pulse, or an *odd* pulse or gap, which has a measurement that few others are near. "Few" is one in fifty, or up to three in a short capture. A gap's width isn't judged if an odd pulse beside it, or the runts in it, could account for that width. Periods and duty cycles aren't judged. [My limits](#my-limits) has its own suspects |
| Spike | A captured sample that's above both its neighbors, or below both, by at least a tenth of the swing in use. The Levels panel gives that in volts. Being one puts it in no list. The suspect that's listed as "Spike" is an oddly narrow pulse with one sample past the band |

Samples are kept to a microvolt, within ±1000 V after converting their unit. Times count from the first, and are measured to a thousandth of a sample, at the rate that the dialog showed. Percentages are rounded to the nearest tenth. A median or a standard deviation comes from values that were cut to a hundredth.

A download has the column `overshoot_percent` or `undershoot_percent`, or both if its list has both, to the nearest hundredth. It ends with `period_s` and `duty_percent`, which are empty for gaps, runts, dips and a pulse with no period.

## Levels

- **A signal rests at a voltage** if it holds still there, but for noise, for three samples or more at a time. Slopes, ringing and a sine's crests aren't rests. Pulses of one or two samples still give a level, which is where they usually are on their side of the middle.
- **Voltages within a tenth of their whole span count as one,** and its level is the commonest of them. The span leaves out the highest and lowest twentieth of the samples, or fewer if the pulses are rare.
- **If it rests at three or more, each for over a twentieth of the capture,** the Levels panel and the verdict warn that it rests elsewhere too. Typing a level ends the warnings, even the one that was found, and **Find again** brings them back.
- **A tie** goes to the voltage that's further from the middle of the span, and then to the lower. Between voltages that count as one, it may go either way.
- **Rare excursions are glitches,** unless what's under them looks like a noisy baseline. For example, two surges of 25 swings, or of ten on a signal under 0.7 V, are taken for its pulses, as are eight smaller ones on a signal that hardly rests.

## Smooth

- **Each sample becomes the mean of 3, 5 or 9 captured samples,** centered on it, to the nearest microvolt. Beyond the ends of the capture, its first and last samples stand in for the missing ones. That slows the edges.
- **The trace, the cursors' voltages and every result come from the smoothed signal,** by the same rules. The line that describes the capture then says so, as in "smoothed over 5 samples". Only spikes are still marked as they were captured, and the voltage scale keeps room for them.
- **The levels stay those that Off finds,** a sine's too, even if flattened pulses then become runts. They come from the smoothed samples only if Off calls them unclear and the noise is heavy. That's when the signal turns at least once in ten samples, and mostly moves a tenth to two thirds of Off's swing between turns.

## My limits

- **Each limit is optional.** Width, Period, Duty cycle, Rise time and Fall time have a Min and a Max, which judge the High or Low pulses that are chosen. Gap width has both too, for the gaps between those. Overshoot, Undershoot and Runt size have just a Max. The first two cover pulses and gaps alike, and Runt size is how far a runt or dip gets from its level, as a percentage of the swing.
- **Type a time** as "45 ns", "1.2u" or "2e-6", where a bare number is seconds, and a percentage with or without "%". It counts once you press Enter or leave the field, and an empty field has no limit. Unreadable text, a negative value, or a Min above its Max is refused beside the field, which goes back to the limit that's still in force.
- **The suspects** are each whole pulse or gap that breaks a limit, weak pulses, shallow gaps, and each runt or dip that's over the Max for Runt size, or all of them if there's none.
- **Values are judged before they're rounded for display,** and one that would look equal to its limit gets more digits. A missing measure isn't judged.
- **A suspect's row** gives the first limit that it broke, in the order above, and selecting it shows them all above the screen. A weak pulse or a shallow gap is called that only if it breaks none. A bar's amber part is its pulses that break a limit on that measure.
- **The verdict** is "Fail" if there's any suspect. Otherwise it's "Pass", or "Nothing to judge" if there's no whole pulse. Each limit's *tally* shows how many broke it, of how many it judged.
- **In a window under 1,240 pixels wide, the list goes below the screen,** to leave room for the limits.

## Marks on the screen

From far out a busy trace becomes a solid band, so suspects and spikes are marked inside it.

- **Runts and dips are pink, and other suspects amber,** on the screen and the strip. Where they overlap, they alternate in stripes. A runt or dip that's within the Max for Runt size is marked only if it's a spike.
- **A spike is a blue stem with a white tip,** on the screen only. The stem starts at its nearer neighbor's voltage and goes under the suspects, and the tip goes over them. A spike that's a suspect's peak has just a tip, in that suspect's color, unless Smooth is on.
- **Blue and white fade once there are over a hundred tips in view,** so that suspects stand out from noise. They never vanish.

## Files

A file that isn't in UTF-8 is read as Latin-1. Every line before the first that starts with a number is a heading.

### Cells

- **A table's separator is the one after its times:** a semicolon, a tab, a comma, or else spaces. With semicolons or tabs, a comma is a decimal mark. A cell is all that lies between two separators, or within its quotes on one line, and belongs to the heading above it.
- **Times have to be evenly spaced,** so that no stretch is off by more than a sample and 1%.
- **A column of text is no channel.** That's judged from the first twenty rows and twenty more throughout. Values such as "20 mV" or "3,300" don't count as text, so their column is offered, and refused. If one channel is left, the dialog names it.
- **A time, or a cell that's measured, has to be one number and nothing else,** or its line is refused. So is a row that lacks a value that the first row has, or that has a cell more or less and its numbers in other columns.
- **A list is refused if it lacks a value between its first sample and its last.** That's an empty cell, a blank line, or a spreadsheet's error such as #N/A. A separator that ends a line, a column at the side that's empty throughout, and a comment that starts with # are harmless.
- **Three or more columns with no headings, text or rising times** are read as one list that's wrapped, and the dialog says so.

### Headings

A comma or a semicolon within a heading's quotes belongs to that heading, and a lone quote, as in `5" lead`, is just a character. Where spaces part the columns, round brackets with a comma or a semicolon in them, as in `v(a,b)`, are never split either, even at a space. Over such columns, the page tries these ways to part the headings, in order:

1. It tries semicolons, then tabs, and then commas, for one that gives a heading for each column. A heading may be blank, but a separator that ends a line with wide gaps adds none.
2. It splits at spaces: at wide gaps, after brackets, between words, or around quotes as well as after brackets, whichever first gives one for each column.
3. The first of those three separators that's in the line parts them anyway, from the left.
4. If there's none, the channels go by their numbers, and the voltages are taken as volts.

The tries are the same over other columns, or if the line's only separators are tabs, except that a separator needn't then give one heading for each column.

### Units

- **Only the last line of headings that isn't blank gives units.** A unit is in round or square brackets at the end of its column's heading, as in "CH1 (mV)" or just "[us]". A list of voltages can have one too.
- **Times may be in s, ms, us, µs, ns or ps, and voltages in V, mV, uV or µV,** with capitals as shown. The µ may also be the Greek letter. With anything else, such as "(kV)", "(mv)" or "mV" without brackets, or with nothing, a column is in seconds or volts.
- **If that line doesn't tell the channels apart by name,** as with "(us),(mV),(V)", their names come from the line above.

## The rules that must always hold

These three are only tested:

- **A plain two-level capture gets its two levels,** with no warning that it rests elsewhere.
- **Every sample is the whole value of its own cell in the chosen column,** and none goes missing in between. Otherwise the file is refused.
- **A quoted heading names its own column and gives its unit,** whatever commas or semicolons are in it, and whatever parts the columns.

The others are proved of the functions in site/src/rules that the page calls, apart from what's in the second column. With Smooth on they're about the smoothed samples, except those on spikes. The proofs don't rule out a panic.

| The rule | What's only tested |
|-|-|
| **Rising and falling edges strictly alternate.** | |
| **Noise inside the dead band never adds an edge.** Every edge crosses the whole of the chosen band, and every such crossing is an edge | |
| **Every whole pulse is measured, once and in order,** and so is every gap. Its width, period, duty cycle and overshoot or undershoot are as defined above | The values of rise and fall times |
| **Pulses that either end cuts off are left out.** The statistics and the list of pulses have just the whole ones, and no suspect is cut off. The count of those left out is the number with just one edge in the capture. The statistics' Min and Max are the least and greatest values, and no more than half the values are on either side of the median | The standard deviation, the frequency, and that a median is half way between two middle values |
| **Every runt and dip is found, once and in order, with its peak, and nothing else is called one.** The list of runts has just the runts | |
| **A typed level stays, whatever levels are found.** One that wasn't typed is the one that's found, if that leaves Low at least 0.1 mV under High | That otherwise, or if none is found, it's what it was when the other was typed |
| **Each smoothed sample is the mean that's described above,** and is never above the highest sample that went into it, or below the lowest. **Smoothing changes neither the number of samples nor their times,** since it keeps the rate | That the trace, the cursors and the results use the smoothed samples, and the spikes' marks the captured ones. What a change of Smooth keeps and ends |
| **With Smooth off, every result is exactly what it would be if Smooth had never been on.** The proved part is that Off changes neither a sample nor the levels that are found | That going back to Off brings back the earlier results. [Known limits](#known-limits) has the one exception |
| **Smooth changes neither levels that Off finds clearly, nor whether they get a warning.** There are levels with Smooth on just if there are with Off | That a sine keeps its levels, and that under heavy noise they come from the smoothed samples |
| **Under Automatic, the suspects are in order of time,** and include every runt, every dip, and just those pulses that were judged odd | Judging a pulse or a gap odd, that every odd gap is listed, and that no suspect is listed twice |
| **Under [My limits](#my-limits), each of its suspects is listed exactly once, in order of time, and nothing else is.** A value that equals its limit passes, and one that's beyond it by a part in a trillion doesn't | Reading a typed limit, and that rounding never makes an equal value break it. A suspect's name, the order and wording of its broken limits, and the amber parts |
| **Raising a Min or lowering a Max never removes a suspect.** Nor does adding a limit, except a first Max for Runt size | |
| **Limits change no edge, measurement or statistic, and neither the list of runts nor that of pulses.** The first three come from functions that aren't given the limits | That the view, the cursors and the zoom stay |
| **Each tally counts just what its limit judged and what broke it,** and the verdict is as defined above | |
| **Setting one limit changes no other, and a refusal changes none** | What's refused |
| **Next and Previous skip nothing, and go round from one end of the list to the other,** if no two of its entries start at the same time | That no two do, and that the one they go to becomes the selection |
| **At any zoom of the histogram, every measured pulse is in exactly one bar or is counted as outside,** and never both. Each bar counts just the pulses that a click lists. With no zoom, all are in bars, which adjoin and are equally wide | How many bars there are, and their amber parts. That a zoom's bars are sized for just its pulses, when zooming in is disabled, what ends a zoom, and that it changes no statistic or suspect |
| **No sample in view is dropped, at any zoom.** The trace is made of columns, each under a thousandth of the screen wide, that run from their lowest sample to their highest. The voltage scale has room for them all | |
| **Every spike is found, and nothing else is taken for one.** Each goes on to be marked in some color | Which color it gets, and so whether it has a stem |
| **Every spike in view is marked out to its voltage, at every zoom.** A stem covers the whole spike, up to the screen's height, and a tip as much of its end as fills an eightieth of that height. A stem spans under 1/500 of the screen's time, and a tip under 1/250. Both cover only voltages that a spike passes within that time | Which mark is on top |
| **Every suspect in view is drawn out to its peak,** in columns that are under a thousandth of the screen wide. Those columns cover only voltages that a suspect passes at that time | |
| **A cursor snaps to the nearest edge on the screen,** if there is one | Turning the pointer's place into a time, and the arrow keys' steps from edge to edge |
| **Without snapping, an arrow key moves a cursor its own way,** until it stops at the capture's end | The size of the step |
| **Zooming and panning never take the screen off the capture.** | That a new capture resets the screen, which the page tests check after every event |

Where a claim calls a function of the code's, such as `Gates.new` or `Viewport.has`, other claims fix that function's answer. The two exceptions are only tested: `Plot.shapes`, which writes a path, and `are_crossed`, which compares a Min with its Max. The limits on a type, such as that a capture has two samples, are checked at run time wherever the compiler hasn't proved them.

## Known limits

**The levels can be wrong.** Typing them mends each of these:

- Runts that outlast the good pulses become High. There's no warning if either kind takes a twentieth of the capture or less, or is under three samples wide.
- A swing that's under a tenth of the span is lost, with no warning, as when a clock from 3.3 V to 3.6 V has a long dropout to 0 V.
- A third rest may be missed if its noise is over about 2% of the span, if it droops, or if the signal spends over a third of its time between rests.
- A pulse with no flat top may get a level on its slope, and a slow wave that spans under about twenty of a digitizer's codes may be taken for several rests.
- In heavy noise, one tall spike can become a level, and Smooth then keeps it.
- In heavy noise, a smoothed level can stay in use with Off, if a typed level would cross the one that Off finds.

**A channel can get the wrong name or unit.** Quoting its heading mends each of these:

- A line whose commas happen to give one heading for each column is split at them, as `Time (us)   CLK, pin 3 (mV)` is over two columns.
- Where spaces part the headings but not the columns, a comma that isn't in quotes is taken to part them, even the one in `v(a,b)`.
- Between single spaces, a heading of several words may be split in the wrong place, as `Probe (10x) tip (mV)` may be.

**A file can be misread.**

- A scope's settings beside the samples aren't understood. Any samples on a line of headings are skipped, and a start or an increment there is ignored.
- Indexes are taken for seconds, so correct the rate if the first column counts samples.
- A paste of over 20,000 characters replaces what's in the Samples field, including a heading with its unit.
- One long line is always a list, with no warning, even if it's pairs of times and voltages, or has decimal commas between spaces.
- Between tabs or semicolons, 3,300 is 3.3.

**A fault can be missed.**

- A fault that's commoner than "few", such as one in twenty, isn't an automatic suspect. Look for it in the histogram, or set a limit.
- Nor is a clock that stops for good, since an idle line looks the same.
- A runt that starts on a slow edge's tail is in no list, since it didn't leave the low level.
- Overshoot and undershoot aren't judged before the first edge or after the last.
- Smooth can remove a short fault, which then isn't listed or judged. A Pass doesn't say that the signal was smoothed, or that a limit judged nothing.
- A sample that sticks out too little to be a spike isn't marked, so the band can hide it until you zoom in. Nor are the first and last samples marked, or any in a flat capture. In heavy noise, spikes' tips are faint.

**A good board can fail.**

- Noise that reaches the dead band counts as runts, until the band is raised.
- Rounding can break a limit that's met exactly, as when a width of 50 µs is measured as 50.001 µs.
- A file's rate is suggested to seven digits, so ten steps of 3 µs are 30.000003 µs, which breaks a Max of 30 µs. Typing the rate to fifteen digits mends that.

**The page can be slow or awkward.**

- Measuring takes some 0.15 s for a million samples, 0.5 s for four million, and 2 s for 500,000 pulses, and a change of Smooth does it again. With 112,000 suspects, a frame takes about 50 ms.
- A change of limit takes under 0.2 s for 10,000 pulses. For 500,000 it takes 1 to 3 s, or 6 s if every pulse and gap is a suspect.
- A phone's list doesn't follow the selection. It scrolls there only in a window that's wide enough to have it beside the screen.

## The code

    stet prove             # proves the claims
    stet test              # runs the tests, which need Chromium
    stet test --scripts    # also checks the built page, which needs Python 3.10 or later
    stet release           # writes the site to site/dist

- **site/src/rules** has plain functions, with their claims and tests. Start at analysis.stet, which measures a capture. The two guesses have folders of their own, and reader/reader.stet and level_guess/guess.stet each begin with their steps.
- **site/src/state** has the page's vars. signal.stet holds the capture, and bench.stet what's found in it.
- **site/src/views** draws them.

There are three kinds of test:

- **Generated tests** are beside the rules. They compare smoothed samples, rise and fall times, and the suspects and tallies under My limits with slow models. They look for the levels of simulated boards, and for a stalled clock among other faults. They write files in many styles, and want the same samples and names back, or a refusal if a value was spoiled. They also read paths and downloads back, and try every zoom of a histogram.
- **Page tests** are directly in site/src, and share fixtures.tests. They read back figures, lists and paths, and compare them with answers that were worked out by hand.
- **Scripts** in site/test drive the built page. million_rows.py takes a million rows through it, and then a million values on one line. painted_marks.py reads its pixels on a phone and a laptop, and wants each kind of mark to have its color and stand out. It doesn't judge color blindness.

The page uses Stet's look, data tables, gestures, dialogs, tabs, popover, tooltips, shortcuts, range slider, uploads and icons. It leaves out:

- extra/zoomable, which enlarges a finished picture both ways. A trace has to be redrawn from its samples, and zooms only in time.
- extra/panes, since the panels rearrange for a phone or a tablet, and panes keep their direction.
- extra/data_table for the limits, which are a form's fields and not rows to sort or select.
- toasts, since each message belongs beside the field that it's about.
