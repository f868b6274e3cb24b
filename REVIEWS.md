# Reviews

## 2027-01-08, after Smooth was added (6f72e1c)

I drove the built page in Chromium. Captures below are pasted at 1 MS/s, and samples count from 0. Clock C is 50 samples at 0 V and 50 at 1 V, 100 times over, and then 50 at 0 V.

**What I tried.** Narrow pulses, fast clocks, sines, flickering baselines and glitches at the capture's ends, at every choice of Smooth. Each of Generate's signals, at up to four million samples, and 500,000 pulses. Typing levels between changes of Smooth, a phone's window, and about 25 odd files.

**What held.** On 20 random captures with typed levels, the downloaded pulses and runts matched a model of my own at every choice of Smooth, and Next skipped no suspect in the short lists that I stepped through. With found levels, going back to Off gave the same three downloads. Nothing panicked, and a change of Smooth took no longer than opening the capture.

### Bugs, worst first

In the first three the panel says "Found automatically", with no warning. README.md calls the levels a guess, but Off gets each of these captures right.

**1. Smooth puts the high level on the slope of a narrow pulse, which turns the verdict both ways.**

- *Input:* 90 samples at 0 V and 10 at 1 V, 100 times over, and then 90 at 0 V. Choose 9.
- *Right:* High is 1 V, widths are 10.00 µs, and overshoot is 0%. Each smoothed pulse still reaches 1 V and stays there for two samples. A level is where the signal rests, or else its extreme, and 0.556 V is neither. Typing 1 for High gives these answers.
- *Seen:* High is 0.556 V, every width is 14.00 µs, and every overshoot is 80.0%. Under My limits:
  - With a Width Min of 12 µs it's a **Pass**, though all 100 pulses are too narrow.
  - With an Overshoot Max of 10 it's a **Fail**, though nothing overshoots.
  - With no limits, and samples 5,090 to 5,099 at 0.6 V, it's a **Pass** with no runts. That smoothed runt still peaks at 0.6 V, and Off, 3 and 5 all list it.
- *Also:* pulses of 3 to 6 samples with Smooth 3 get 50.0% of overshoot, and pulses of 5 with Smooth 5 get 66.7%. With 2% noise, the input above gets a High of about 0.79 V. It can happen with Off too: pulses of 0.25, 0.5, 0.75, 1, 1, 1, 0.75, 0.5, 0.25 V, after 90 samples at 0 V each, get a High of 0.75 V and 33.3% of overshoot.

**2. Smooth makes a digitizer's flicker the signal, when there's a lone pulse.**

- *Input:* 10,000 samples at 0 V, with 0.04 V at samples 25, 75, 125 and so on. Then set samples 5,000 to 5,099 to 3.3 V. Choose 3, 5 or 9.
- *Right:* levels of about 0 V and 3.3 V, and one pulse of 100 µs, as with Off. The smoothed pulse is still at 3.3 V, and its noise is smaller than before.
- *Seen:* with 3, High is 0.013333 V, and there are 199 whole pulses, with a median width of 3.001 µs and a greatest overshoot of 24650.6%. With 5 and 9 there are 199 too.
- *Also:* one such pulse in a million samples, with 9 mV of random noise rounded to steps of 40 mV, became 33,618 pulses and 1,169 suspects with 3.

**3. Smooth makes a single spike the high level of a sine.**

- *Input:* 10,000 samples of 0.25 + 0.25 sin(2πi/100) V, with sample 5,025 at 3 V. Choose 3 or 5.
- *Right:* levels of about 0 V and 0.5 V, 99 whole pulses, and one suspect, as with Off and with 9. README.md says that a sine's levels are its usual extremes, and that rare excursions are glitches.
- *Seen:* High is 1.333 V with 3, and 0.997 V with 5. The spike is the only pulse and isn't a suspect, and 98 good cycles are listed as runts.

**4. A quoted number with a comma in it is cut in two, and the first part is measured.**

- *Input:* C as a CSV under `Time (us),CH1 (mV)`, with low rows such as `0,20` and high rows such as `50,"3,300"`, as a spreadsheet writes a formatted column.
- *Right:* levels of 0.02 V and 3.3 V, or a refusal. The quotes make it one cell, and there are just two headings.
- *Seen:* it's accepted with no warning, and the dialog offers a "Channel 2" that isn't there. The levels are 0.003 V and 0.02 V, so the signal is upside down, with 99 whole pulses.
- *Also:* with decimal commas, rows such as `0,0` and `50,"3,3"` under `Time (us),CH1 (V)` give a High of 3 V.

**5. A missing value in a list of voltages is dropped, which makes up a fault.**

- *Input:* C, one sample to a line under `CH1 (V)`, with samples 2,059 to 2,068 written as `""`. That's how a CSV of one column has an empty cell.
- *Right:* a refusal, since README.md says "A row with a value missing is refused".
- *Seen:* "Found 10,040 samples", with no warning. The suspects have a "Narrow pulse" of 40.00 µs, and all after it is 10 µs early.
- *Also:* blank lines in the middle do the same. `0,0,1,,1,0` is read as five samples, and a wrapped list drops its empty cells too.

### For the owner to decide

README.md names each of these, or it follows from a rule there.

- **Should the spikes' marks stay while Smooth is on?** README.md asks this, and speaks of "blue specks". On a million samples with 8% noise and Smooth 5, they're two solid blue bands, each about half a swing tall, painted over the smoothed levels. With the whole capture showing, it still looks furry.
- **May a smoothed level stay in use with Off?** It does if a typed level would cross the one that Off finds. Take 60 samples at 0 V and 60 at 1 V, ten times over and then 60 at 0 V, and add 0.09 V to samples 1, 4, 7 and so on. Choose 3, type 1.01 for Low, and choose Off. High stays at the smoothed 1.03 V, where Off finds 1 V. That's an exception to "whatever I chose in between", though it takes a level that Off would have refused.
- **Should a list that's narrowed to a bar outlast a change of Smooth?** In C, click the bar of Rise time and choose 5. The tab says "Pulses 0" until "Show all pulses", though there are 100.
- **Should a Pass warn that the signal was smoothed?** Only the capture's line at the top and the Levels panel say so. In C with samples 2,025 and 2,026 at 0.8 V, Off is a Fail. With 9 it's a Pass, and that runt has no mark, since it isn't a single sample.
- **Should it be a Pass when a limit judged nothing?** One pulse under a Period Max of 1 µs is a Pass, with "0 of 0 broke it".

### What's called proved

"A Min that's above its Max is refused" wasn't proved. The claim asks the code's own `are_crossed`, whose answer no claim fixes. In a scratch copy I made it allow a Min of up to twice the Max, and limits.stet still proved. A test covers the rule, and README.md now says that it's only tested.
