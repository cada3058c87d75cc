# Reviews

## 9 January 2027, of b4d3b76

No wrong mode, load or cost turned up, beyond the gaps that README.md names. There are four small
bugs, in the controls and in reading a file's pressure.

### What was tried

All of it was on the released build, in Chromium.

- 350 generated links, often with inputs at the ends of their ranges. None panicked or showed a
  broken number. For a third, the page's own link gave the same page, and each zone's button picked
  its zone.
- 14 generated pairs of designs and EPW years, against a separate model written in Python, with free
  fans and water. The priced hours were the same. The peaks, demand charges, totals and chiller
  needed agreed to within rounding.
- EPW files with CRLF, a leap day, a byte order mark, Latin-1, markup in the name, stray last lines,
  missing readings and extreme weather, and the same file twice.
- Commas, exponents and numbers out of range in the fields, damaged links, Back, two Resets, Undo
  around Keep and Swap, and clicking before a typed number is entered.
- The bill at 340 and 1,400 px. With two designs over the widest temperatures, a change took under
  0.2 s.

### Bugs, worst first

**1. A click on "Keep this design" can be lost just after typing.** In a window of 1,400 by 900,
with the usual inputs, scroll until that button is about 700 px down. Type 2000 for the server heat,
and without pressing Enter, click the middle of the button. The design should be kept, as it is when
the button is halfway down the window. The heat becomes 2,000 kW, but nothing is kept, and nothing
says so. "Swap" and "Set the capacity" lose a click in the same way.

**2. A high site gets a false mean pressure, and no warning.** Open an EPW file whose pressure
swings from 58,900 to 60,100 Pa, with a mean of 59,501, as it might at 4,300 m. README.md says that
a file sets the pressure to its mean, and that the year warns at any other. That mean can't be
entered, so the year should warn. The page says "The air pressure is now 60.066 kPa, the mean at
Testville.", and gives no warning.

**3. In US units, entering the pressure that the warning names doesn't clear it.** Open a file whose
pressure is 83,400 Pa, press Reset, and enter the 24.63 inHg that the warning gives. It should go,
or else name two different pressures. It reads "This year is worked out at 24.63 inHg, but the mean
at Testville is 24.63 inHg."

**4. A field's refusal stays after a valid entry, and after Reset.** Enter a demand price of −1, and
then 0. Nothing is wrong any more, so there should be no message. "Enter 0 to 100000 per kW a
month." stays under the field. It's still there after changing the server heat and pressing Reset.

### For the owner to decide

These follow README.md, or it's silent on them, but they could hurt a user.

- **A design that fails in hard weather hides the other's peaks.** Enter a demand price of 15 and a
  coldest coil of 15 °C, keep that, and put the coil back to 7 °C. The current design's peak demand
  falls from 440 to 114 kW, and its demand charge from 30,210 to 14,459, though it would still draw
  440 kW. The note says that 7,648 of 8,760 hours are priced, which doesn't suggest that three
  quarters of the peak is gone. Should the bill say so?
- **"Chiller needed" leaves out hours that are unreachable for another reason.** With a coldest coil
  of 15 °C it's 161 kW, above a count of 1,112 hours that are too humid. Once the coil is cold enough
  for those, it's 1,109 kW. In Humid tropics, that coil gets a button to "Set the capacity to 0 kW".
- **The chiller can come on where mixing would just do.** Enter a rise of 6 °C, 47% least outside
  air, 15 °C and 9.72 g/kg. The page says "Chillers on", 5 kW. With the damper at 47%, mixing alone
  gives 21.77 °C at 59.8%, which meets the limits. This is the last part of a tenth that README.md
  says isn't tried, and SPEC.md makes no such exception.
- **One bad hour refuses a whole EPW file.** That goes for a missing dew point, one under −60 °C, or
  a temperature under −50 °C, and also for a last line of bare commas. The page names the line.
- **Work can be lost or misread with no warning,** as you've already accepted. A reload swaps a
  site's year for Four seasons, at the site's pressure. A link that's cut from `demand_price.1500`
  to `demand_price.15` gives a total of 92,145 in place of 122,053.
- **Linear enthalpy can double the load,** as you've also accepted. README.md's example, with a rise
  of 3 °C, does show 678 kW.

## 9 January 2027, second review, of e24821d

This one looked where the first didn't, and found three more bugs. The code hasn't changed, so the
first review's four still stand. For the inputs that the page took, no wrong mode or load turned up,
except from a wet bulb below freezing.

### What was tried

All of it was on the released build, in Chromium. Touch was emulated, with no real phone to hand.

- Swipes and pinches on the chart, the calendar and the sliders. Mouse drags on the chart at 15
  widths, from 320 to 1,920 px, during which it never jumped. Dark mode, and thin air.
- The stage table for 500 generated links, and 17 given wet bulbs, against ASHRAE's formulas, written
  from memory. Every supply read within its limits, and every stage was on the plot.
- 60 random sessions of 30 actions, with typing, drags, arrow keys, units, Undo, Keep, Swap, and good
  and bad files. Each ended with the same figures, chart and calendar as a fresh load of its link.
- All six guidelines in all six climates, and 160 pairs of designs with one limit widened. Over the
  same hours, wider limits often took more water, but never cost over 0.6% more.
- EPW files that were empty, cut short, two years joined, without a pressure, or with a long name in
  Chinese, and one file after another.

### Bugs, worst first

**1. Scrolling past a slider by touch changes a limit.** At 390 by 800, with the usual inputs, put a
finger on the dew point's slider, 85% of the way along, and swipe straight up. The page should only
scroll, as it does from the calendar. It scrolls, but the highest dew point also goes from 15 to
23 °C. "Chillers off" goes from 87.1% of the year to 96.5%, and the total from 91,843 to 79,430,
with no message and no Undo. All three sliders do it, and each spans the screen on the way to the
bill. A bare slider in this Chromium does the same.

**2. A wet bulb below freezing gives too little moisture, and can give the wrong mode.** Choose
"ASHRAE recommended, 2015", turn the evaporator off, and enter 3.5 °C with a wet bulb of −1 °C.
README.md and the page say that humidity below freezing is over ice, as ASHRAE takes it. That gives
1.87 g/kg, and entering that gets "Chillers off. Mixing." The page finds 1.63 g/kg, and says
"Unreachable. The air is too dry for the limits". At 2 °C and a wet bulb of −3 °C, it gives 20.4%
for 26.6%. At 0 °C and −5.8 °C, it says "No air this warm has so low a wet bulb", though air at 6.6%
has. The six wet bulbs that were tried from 0 °C up were within 0.1 g/kg.

**3. A humidity that's typed is ignored if its field already shows that number.** Enter 20 °C and
50%, so that the dew point reads 9.3. Type 9.3 over it and press Enter, and then enter 30 °C. The dew
point was given last, so it should stay put, as any other number would. That's "Chillers off", with
evaporation. The dot stays on the relative humidity, the dew point goes to 18.4 °C, and the page says
"Chillers on", at 881 kW.

### For the owner to decide

- **On a phone, the chart takes every swipe and pinch as new weather.** It fills a third of the first
  screen, above the inputs. With 31 °C and a wet bulb of 19 °C, a swipe up from it scrolled nothing,
  and left 35.7 °C, 27.54 g/kg and "Unreachable". A pinch doesn't zoom, and moves the weather too.
  README.md says only that a click does this, with no Undo.
- **The ASHRAE classes aren't lowered for altitude, and nothing says so.** From memory, class A1
  loses 1 °C for each 300 m above 900 m. At 83.4 kPa, or about 1,600 m, that's 29.6 °C, but the page
  still enters 32. So 31 °C at 20% is "within the limits just as it is", where it would take 168 L/h.
- **A file's pressure stays on for the made-up climates.** Open a file at 83,400 Pa, and choose Humid
  tropics. The design costs 26,107 more than chillers alone, against 16,490 at sea level. Only the
  pressure's field shows why.
- **A link with a damaged climate opens with no warning,** unlike one with damaged inputs.
  `climate=hot_deser` gives Four seasons. If each `&` has become `&amp;`, as in some mail, the inputs
  are silently the usual ones too. Either way, the address is then rewritten.
- **The released site runs only at the top of a web server.** Opened as a file, it says so, but in a
  subfolder it's blank. SPEC.md asks for no server, and README.md mentions neither case.
