# Reviews

## 2027-01-08, a second look at the same code (07d39fc)

I drove the built page in Chromium, with Smooth off throughout, and looked where the review below didn't. Its five bugs are still open. Captures are at 1 MS/s, and samples count from 0. Clock C is 50 samples at 0 V and 50 at 1 V, 100 times over, and then 50 at 0 V.

**What I tried.** About 20 signals with a third level, droop, ringing or slow tails, each also upside down. About 30 odd files, among them several in the style of scopes' own, and files of up to ten million rows. The real clipboard, dropped files, odd text in the fields, a pinch on a phone, and some 7,500 random clicks and keys on tiny and extreme captures.

**What held.** On 12 random captures with typed levels, other dead bands and both polarities, five limits' tallies matched a model of my own. Each bar listed what it counted, and Next reached every suspect. A list of 500,000 pulses could be followed to its end, and downloaded whole. A million rows were read in 2 to 4 s, and ten million in 27 s. Nothing panicked.

### Bugs, worst first

In the first two the panel says "Found automatically", with no warning. README.md calls the levels a guess, but they're to be "where the signal usually rests", and here it plainly rests elsewhere. Typing High gives the right verdict for both inputs.

**1. Once over a quarter of the pulses are runts, they become the high level, and the board passes.**

- *Input:* C, with its first 26 pulses at 0.7 V. Choose My limits, and enter none.
- *Right:* High is 1 V, where the other 74 pulses rest, so there are 26 runts and it's a Fail. With 25 such pulses the page does say Fail, with 25 runts. A worse board mustn't get a better verdict.
- *Seen:* High is 0.7 V, there are no runts or suspects, and it's a **Pass**.
- *Also:* it happened with 30 runts in 100 on a 3.3 V clock, with 8 mV of noise rounded to steps of 40 mV, in six tries of six. And pulses of 15 samples at 0.85 V and then 35 at 1 V, as a reflection makes, get a High of 0.85 V and a false **Fail** under an Overshoot Max of 10. Upside down, those get the right levels.

**2. A large excursion that takes up over a twentieth of the capture becomes a level, which hides it.**

- *Input:* a relay's drive, with 50 samples at 0 V, 6 at 40 V and 44 at 12 V, 100 times over, and then 50 at 0 V. Enter an Overshoot Max of 100.
- *Right:* High is 12 V, widths are about 50 µs, overshoot is 233.3%, and it's a Fail. The page says just that if the kick lasts 5 samples.
- *Seen:* High is 40 V, widths are 6.214 µs, overshoot is 0.0%, and it's a **Pass**.
- *Also:* take C from 3.3 V to 4.1 V, then 1,100 samples at 0 V, and then that clock again. The levels are 0 V and 3.3 V, with no whole pulse and no suspect. With a dropout of 1,000 samples there are 200 pulses, and the dropout is the one suspect.

**3. A space inside a cell makes the page measure another channel than the one that's chosen.**

- *Input:* a CSV under `Time (us),Logged,CH1 (V),CH2 (V)`, with rows such as `50,2027-01-08 12:00:00,3.3,0`. CH1 is C at 3.3 V, and CH2 is a 1.8 V clock with pulses of 20 µs. Choose "CH2 (V)".
- *Right:* 1.8 V and 20 µs, or a refusal. Every row has four cells, under four headings.
- *Seen:* CH1's 3.3 V and 50.00 µs, with no warning. The choices are "Logged", "CH2 (V)" and "Channel 3".
- *Also:* under `Time (us),CH1 (V),Note,CH2 (V),CH3 (mV)`, with `Run 1` as each note, "CH3 (mV)" measures CH2, and makes its 3.3 V into 3.3 mV.

**4. A unit after a table's value is ignored.**

- *Input:* C under `Time (us),CH1`, with low rows such as `0,20 mV` and high rows such as `50,3.3 V`.
- *Right:* levels of 0.02 V and 3.3 V, or a refusal. The page does refuse `0,20mV`, and `20 mV` in a list.
- *Seen:* the dialog says only that voltages are taken as volts. The levels are 3.3 V and 20 V, so the signal is upside down, with 99 whole pulses.

**5. A long paste into the Samples field drops what's already there.**

- *Input:* in the dialog, type `CH1 (mV)` and Enter, since its hint says that a heading gives the unit. Then paste C as lines of `20` and `900`.
- *Right:* levels of 0.02 V and 0.9 V, as a paste of just 20 pulses gives. README.md says that the dialog keeps the samples until Measure or Cancel.
- *Seen:* the field and its heading vanish, the dialog says volts, and the levels are 20 V and 900 V.
- *Also:* paste 3,050 samples, and then 10,050 after them. It finds 10,050, and doesn't say that it left out the first part.

**6. Three more kinds of bad row get through without a refusal.** README.md says that a row with a value missing is refused. Mending bug 5 of the review below may not mend these.

- *A spreadsheet's error.* Write C one sample to a line under `CH1 (V)`, with samples 2,059 to 2,068 as `#N/A`. It finds 10,040 samples, and makes up a "Narrow pulse" of 40.00 µs.
- *A blank in columns that spaces line up.* Under `Time (us)   CH1 (V)   CH2 (V)`, CH1 is C and CH2 is always 5. Leave CH1 blank in the first ten rows. Those get CH2's 5 V, which makes up an edge and a "Short gap".
- *A typographic minus sign.* Write C at 900 mV under `Time (us);CH1 (mV)`, with times from `−5025` that use U+2212. It should be read or refused. The first half is dropped, as "Skipped 5,026 lines of headings", and the units go with it, so the pulses are 900 V high and 50.00 s wide.

### For the owner to decide

- **Should a runt count if it starts on a slow edge's tail?** By README.md it has to leave the low level first. Take 50 samples at 1 V and 50 of exp(−k/12) V, for k from 1, 100 times over. Set samples 2,071 to 2,075 to 0.7 V, which is just after the signal has left the band, at 0.17 V. That's in no list under either way of judging, and it's a Pass. The same runt 14 samples later is a Fail.
- **Should undershoot be judged after the last edge?** A gap that's cut off isn't judged, even for what the capture does show. Take ten pulses of C, with samples 1,000 to 1,004 at −0.8 V. Under an Undershoot Max of 10 it's a Pass, with "0 of 9 broke it".
- **May rounding break a limit that's met exactly?** C at 3.287109 V fails a Width Max of 50 µs on all 100 pulses, at "50.001 µs". At 3.287110 V it passes. That's within the thousandth of a sample that README.md gives, but it also says that an equal value passes.
- **Should coarsely rounded times be accepted?** Times of 0, 2, 5, 8, 10 ns and so on, for 400 MS/s, are refused at line 4, though none is off by over a fifth of a sample. So are a million rows at 3 MS/s with six digits to a time, at line 300,003. The only way in is to remove the column.
- **Should one long line get the warning that a wrapped list does?** C as JSON pairs, `[[0.0, 0], [1e-06, 0], …]`, is read as 20,100 voltages, with 5,000 pulses. So is `0,02 0,02 3,30 …`, with decimal commas.

## 2027-01-08, after Smooth was added (6f72e1c)

I drove the built page in Chromium. Captures below are pasted at 1 MS/s, and samples count from 0. Clock C is 50 samples at 0 V and 50 at 1 V, 100 times over, and then 50 at 0 V.

**What I tried.** Narrow pulses, fast clocks, sines, flickering baselines and glitches at the capture's ends, at every choice of Smooth. Each of Generate's signals, at up to four million samples, and 500,000 pulses. Typing levels between changes of Smooth, a phone's window, and about 25 odd files.

**What held.** On 20 random captures with typed levels, the downloaded pulses and runts matched a model of my own at every choice of Smooth, and Next skipped no suspect in the short lists that I stepped through. With found levels, going back to Off gave the same three downloads. Nothing panicked, and a change of Smooth took no longer than opening the capture.

### Bugs, worst first

In the first three the panel says "Found automatically", with no warning. README.md calls the levels a guess, but Off gets each of these captures right.

**1. Smooth puts the high level on the slope of a narrow pulse, which turns the verdict both ways.**

- *Input:* 90 samples at 0 V and 10 at 1 V, 100 times over, and then 90 at 0 V. Choose 9.
- *Right:* High is 1 V, widths are 10.00 µs, and overshoot is 0%. Each smoothed pulse still reaches 1 V and stays there for two samples. A level is where the signal rests, or else its extreme, and 0.556 V is neither. Typing 1 for High gives these answers.
- *Seen:* High is 0.556 V, every width is 14.00 µs, and every overshoot is 80.0%. Under My limits:
  - With a Width Min of 12 µs it's a **Pass**, though all 100 pulses are too narrow.
  - With an Overshoot Max of 10 it's a **Fail**, though nothing overshoots.
  - With no limits, and samples 5,090 to 5,099 at 0.6 V, it's a **Pass** with no runts. That smoothed runt still peaks at 0.6 V, and Off, 3 and 5 all list it.
- *Also:* pulses of 3 to 6 samples with Smooth 3 get 50.0% of overshoot, and pulses of 5 with Smooth 5 get 66.7%. With 2% noise, the input above gets a High of about 0.79 V. It can happen with Off too: pulses of 0.25, 0.5, 0.75, 1, 1, 1, 0.75, 0.5, 0.25 V, after 90 samples at 0 V each, get a High of 0.75 V and 33.3% of overshoot.

**2. Smooth makes a digitizer's flicker the signal, when there's a lone pulse.**

- *Input:* 10,000 samples at 0 V, with 0.04 V at samples 25, 75, 125 and so on. Then set samples 5,000 to 5,099 to 3.3 V. Choose 3, 5 or 9.
- *Right:* levels of about 0 V and 3.3 V, and one pulse of 100 µs, as with Off. The smoothed pulse is still at 3.3 V, and its noise is smaller than before.
- *Seen:* with 3, High is 0.013333 V, and there are 199 whole pulses, with a median width of 3.001 µs and a greatest overshoot of 24650.6%. With 5 and 9 there are 199 too.
- *Also:* one such pulse in a million samples, with 9 mV of random noise rounded to steps of 40 mV, became 33,618 pulses and 1,169 suspects with 3.

**3. Smooth makes a single spike the high level of a sine.**

- *Input:* 10,000 samples of 0.25 + 0.25 sin(2πi/100) V, with sample 5,025 at 3 V. Choose 3 or 5.
- *Right:* levels of about 0 V and 0.5 V, 99 whole pulses, and one suspect, as with Off and with 9. README.md says that a sine's levels are its usual extremes, and that rare excursions are glitches.
- *Seen:* High is 1.333 V with 3, and 0.997 V with 5. The spike is the only pulse and isn't a suspect, and 98 good cycles are listed as runts.

**4. A quoted number with a comma in it is cut in two, and the first part is measured.**

- *Input:* C as a CSV under `Time (us),CH1 (mV)`, with low rows such as `0,20` and high rows such as `50,"3,300"`, as a spreadsheet writes a formatted column.
- *Right:* levels of 0.02 V and 3.3 V, or a refusal. The quotes make it one cell, and there are just two headings.
- *Seen:* it's accepted with no warning, and the dialog offers a "Channel 2" that isn't there. The levels are 0.003 V and 0.02 V, so the signal is upside down, with 99 whole pulses.
- *Also:* with decimal commas, rows such as `0,0` and `50,"3,3"` under `Time (us),CH1 (V)` give a High of 3 V.

**5. A missing value in a list of voltages is dropped, which makes up a fault.**

- *Input:* C, one sample to a line under `CH1 (V)`, with samples 2,059 to 2,068 written as `""`. That's how a CSV of one column has an empty cell.
- *Right:* a refusal, since README.md says "A row with a value missing is refused".
- *Seen:* "Found 10,040 samples", with no warning. The suspects have a "Narrow pulse" of 40.00 µs, and all after it is 10 µs early.
- *Also:* blank lines in the middle do the same. `0,0,1,,1,0` is read as five samples, and a wrapped list drops its empty cells too.

### For the owner to decide

README.md names each of these, or it follows from a rule there.

- **Should the spikes' marks stay while Smooth is on?** README.md asks this, and speaks of "blue specks". On a million samples with 8% noise and Smooth 5, they're two solid blue bands, each about half a swing tall, painted over the smoothed levels. With the whole capture showing, it still looks furry.
- **May a smoothed level stay in use with Off?** It does if a typed level would cross the one that Off finds. Take 60 samples at 0 V and 60 at 1 V, ten times over and then 60 at 0 V, and add 0.09 V to samples 1, 4, 7 and so on. Choose 3, type 1.01 for Low, and choose Off. High stays at the smoothed 1.03 V, where Off finds 1 V. That's an exception to "whatever I chose in between", though it takes a level that Off would have refused.
- **Should a list that's narrowed to a bar outlast a change of Smooth?** In C, click the bar of Rise time and choose 5. The tab says "Pulses 0" until "Show all pulses", though there are 100.
- **Should a Pass warn that the signal was smoothed?** Only the capture's line at the top and the Levels panel say so. In C with samples 2,025 and 2,026 at 0.8 V, Off is a Fail. With 9 it's a Pass, and that runt has no mark, since it isn't a single sample.
- **Should it be a Pass when a limit judged nothing?** One pulse under a Period Max of 1 µs is a Pass, with "0 of 0 broke it".

### What's called proved

"A Min that's above its Max is refused" wasn't proved. The claim asks the code's own `are_crossed`, whose answer no claim fixes. In a scratch copy I made it allow a Min of up to twice the Max, and limits.stet still proved. A test covers the rule, and README.md now says that it's only tested.
