# Cooling With Outside Air

A moist air calculator for data centers. It finds the blend of outside air, return air and
evaporation that keeps a server room within its limits, and says when the chillers can stay off.
It's a web page with no server, written in Stet. Stet's pages are experimental, and this one has
only been tried in Chromium.

    stet run --watch    # serves it at http://127.0.0.1:8080
    stet test           # runs the tests
    stet prove          # proves the claims
    stet release        # writes the site to site/dist

## Using it

- **Enter the weather,** or drag it on the chart, along with the servers' heat, the supply limits
  and the equipment. The page gives the damper positions, the water use and the chiller's load, and
  plots each stage of the air. The chart's colors show the mode that every other weather would need.
- **A typed number is entered** by Enter, or by leaving its field. A humidity then takes the dot,
  and stays put as the temperature changes, even if its field already showed that number. In any
  other field, typing the number that's shown changes nothing. A click on a button enters the number
  and then works that button, even if the new figures have moved it.
- **A number that's out of range is refused.** The message goes at the next valid entry in that
  field, when its number changes, or at Reset, which can be pressed for that alone.
- **Set the limits** by typing or sliding. The lowest humidity takes 0 to 94%, and the highest 1 to
  95%. They stay at least one point apart, so one that comes closer pushes the other along. The two
  temperatures may be equal, and so may the two dew points. A screen reader gets the same number and
  unit from a slider as from its field.
- **On a touch screen,** a swipe that starts mostly up or down only scrolls, and a pinch only zooms.
  A tap on a slider, the chart or the calendar works as a click does. A drag has to start sideways,
  and may then go any way. It's taken back if a second finger lands.
- **Try a whole year.** Open your site's EPW weather file, or pick one of six made-up climates, to
  get hours, water and chilling by mode. Pick any hour of the calendar to see it on the chart.
  A file sets the air pressure to its mean, and the year warns you while it's at any other.
- **Price the year.** The bill gives the chiller's and the fans' electricity, the water bought,
  the peak demand, the demand charge and the total cost, beside those of chillers alone. The page
  also says what size of chiller the year needs, with a button that enters it, and counts the
  unreachable hours by their reasons.
- **Compare two designs.** "Keep this design" keeps every input but the outdoor weather, the air
  pressure and the three prices, which both designs share, as they do the year. The kept design gets
  its own column, and the inputs that differ are listed. "Swap" exchanges the two, and "Forget"
  drops the kept one. Reset leaves it alone. A swap withdraws any Undo that's on offer, since that
  was for the other design.
- **Share it.** The address holds the inputs and the kept design, so a link or a bookmark brings
  them back. It doesn't hold a weather file. If a link's limits on humidity are under a point apart,
  the lowest is put a point under the highest, or the range becomes 0 to 1%, and the page says so.

These must always hold:

- Scrolling or zooming never changes an input.
- A valid number that's typed is taken, even if its field already showed it, and the click that
  follows isn't lost.

## Limits

- **Enthalpy is linear,** which is what lets the rules be proved. The gap from ASHRAE's formula
  grows as the rise shrinks. With a rise of 3 °C, in dry air at 55 °C, the page gives 678 kW where
  the formula gives 327. Spot checks put the water use from 1% under to 3.5% over.
- **Steady dampers can take more water.** Under a floor on relative humidity, the page keeps the
  dampers wide open so that they don't flutter. In hot air with no moisture at all, that takes up to
  29% more water for class A4, or nearly three times as much with a rise of 3 °C. Over the made-up
  years it came to under 1%, with the usual rise.
- **Zones with no height aren't on the chart or its legend,** as happens with equal dew points.
- **Humidity below freezing is over ice,** as ASHRAE takes it. Weather reports usually give it over
  water, and then the page finds about a fifth too little moisture at −20 °C.
- **Some things aren't kept.** A reload drops the weather file. A click on the chart or the calendar
  replaces the typed weather, with no Undo, and an Undo also takes back what was typed since. A link
  that's cut off inside a number is read as a smaller number, and one that's cut off between two
  inputs has the usual values for the rest. "Forget", and keeping a second design, have no Undo.
- **The calendar can move as it's clicked.** If a click there enters a typed number that adds or
  removes a line above it, the hour that's picked is the one that's then under the mouse.
- **Inputs in US units are kept in metric steps.** A fan power is taken to the nearest 0.01 kW per
  m³/s, which is 0.005 W/cfm, and a water price to the nearest 0.001 per m³.

## The model

SPEC.md leaves these open, so they were decided here.

- The room is in a steady state. Return air is the supply, warmer by the rise across the servers.
- Air is mixed, then wetted, then chilled. There's no heater, and no reheat.
- Mixing alone is preferred, at the coolest supply that works. With evaporation, a warmer supply is
  chosen to save water, though it isn't always the very least.
- A damper's position is its share of the airflow. The evaporator can reach any air within the
  limits, and the page shows the effectiveness that this takes.
- A coil pulls air toward saturation at its own temperature, so it dries only as it cools. It can
  run at its coldest or any warmer, and dries at whichever takes out the most water for a degree.
- Outdoor water past saturation is fog, which drains at the intake.
- Weather is unreachable if the chiller is too small, the coil is too warm, the least outside air is
  too cold or too humid, the air is too dry with no evaporator, or the limits contradict each other.
  One reason is given, even if several hold.
- Saturation follows ASHRAE's equations, over ice below freezing. Enthalpy is linear, at 1.025 kJ/kg
  for a degree and 2.5 kJ for a gram of water. From −10 to 45 °C and up to 25 g/kg, that's within
  1.3 kJ/kg of ASHRAE's formula. The next section says what that does to the chiller's load.
- A wet bulb below 0 °C is over ice, by ASHRAE's formula. Some air then has two wet bulbs, one on
  each side of freezing, and the page works out the warmer. At 5 °C, a wet bulb of −0.1 °C gives
  1.92 g/kg, and that moisture reads as 0.3 °C. The evaporator uses liquid water, so its
  effectiveness and the chart's dotted lines go by the wet bulb over water.
- Air is counted in steps of 0.1 °C and 0.001 g/kg. The ASHRAE envelopes and the handbook's values
  in the tests were written from memory, so check the limits against your own copy.

## The bill

- The chiller uses its load divided by its COP. That follows the outdoor temperature, in a straight
  line from 10 to 35 °C, and is level beyond them. The fans use the hour's airflow times the fan
  power. Water bought is water evaporated, times cycles ÷ (cycles − 1).
- Each is added up hour by hour. Every figure is rounded only for display, and money has no currency
  sign. Pumps and cooling towers are left out.
- An hour's draw is the chiller's electricity plus the fans', in kW, without the servers' own power.
  A month's peak is its highest draw, by the months of the page's calendar, and each column has its
  own peaks. Only priced hours count, so a month with none has a peak of 0.
- "Peak demand" is the highest of the monthly peaks. "Demand charge" is those peaks added together,
  times the demand price, and is part of the total cost and so of the savings. There's no ratchet,
  and no rate by season or time of day. The price is usually 0, as it is in older links.
- "Chillers alone" is a sealed room whose chiller takes all the servers' heat. It has the current
  design's COP and fan electricity, and no water.
- A saving is also given as a percentage of the other's cost, unless that's zero. Equal costs are a
  saving of 0.
- An hour that's unreachable only because the chiller is too small is priced as if it were large
  enough. Any other hour that's unreachable, for either design, is left out of every column. With
  no hour to price, the bill has dashes and no saving.
- The chiller needed is the least capacity, in whole kilowatts, that's never too small in the whole
  year. It and the unreachable hours are each design's own, whichever hours are priced.

These must always hold:

- Costs are only ever compared over the same hours, and a chiller's capacity never changes a cost.
- With the chiller needed, no hour is unreachable for want of capacity. With any less, at least one
  is.
- The COPs, the fan power, the cycles, the prices and the kept design never change a mode, a damper
  position, the water use or a load.
- With a demand price of 0, every cost and saving is that of the electricity and water alone.
- The demand price changes nothing but the demand charge, the total costs and the savings.

## The rules, and what's proved

The proofs are about that model, for every design and weather that can be entered.
rules/setting.stet says what the equipment can do, apart from the code that searches. All the rules
below share two gaps:

- **Settings go in steps.** The supply air and the coil move by 0.1 °C, and while the chiller runs,
  the dampers move by 0.1%. A "setting" below is one on those steps. So at the very edge of a zone,
  the page can run the chiller where a real damper could just avoid it.
- **The proofs cover the calculations, and not the page around them.** It's only tested that each
  calculation is handed the right inputs, that the bill is handed the year's hours in order, and
  that the right numbers and sentences are printed.

**Every weather gets exactly one mode, or is marked unreachable.** It's proved that every weather
gets an answer, that just one mode describes the setting that's chosen, and that the setting meets
the limits within the chiller's capacity. It's also proved that weather is unreachable only if no
setting would do.

**The reason that's given for unreachable weather is true.** Each of these is proved.

| Reason | What's proved |
|-|-|
| The limits conflict | No air meets them. |
| Too cold | Every supply that needs no drying would need heating. With no minimum on outside air, the chiller could stay off. |
| Too dry | Some outside air has to come in, it's drier than any air within the limits, and there's no evaporator. |
| Too humid | Every supply that the plant could aim for needs drying. With no minimum on outside air, a large enough chiller would do. |
| The coil is too warm | A coil at 1 °C would do, with a large enough chiller, or else no air within the limits is warmer than this coil. |
| The chiller is too small | The load that's named is over its capacity, would be enough, and is the least that would. |

**The advice works.** For air that's too cold or too humid, and for limits that conflict, the page
suggests what to change. It's proved that the change, taken as far as the inputs go, makes the
weather reachable. A smaller change may not. That the advice names the inputs that were tried is
only tested.

**The chart shows each weather in its own mode.** The chart is drawn in 350 rows. Along the middle
of each, it's proved that every tenth of a degree under the saturation curve is in the zone of the
mode that it would get if it were entered, and in no other zone. A zone's button is proved to pick
weather of that zone, unless all of it is too hot to be entered, and then the button is off. A whole
row takes the colors of its middle, so a zone that's less than a row high, which is 0.08 g/kg on the
usual chart, may not show. That the rows fill the plot, and are painted once each in the right
colors, is only tested, on generated designs and scales.

**Air is never shown holding more water than saturation allows, and any excess appears as
condensation.** It's proved that no stage, no point on the lines between stages and no dot of the
year is past saturation, and that outdoor water past saturation is counted as condensed. From there
on, these are proved, to the nearest 0.1 °C and 0.001 g/kg:

- The return air is the supply, warmer by the rise. The mixed air has the warmth and the water of
  the dampers' shares of outside and return air.
- The evaporator and the coil each take in what the stage before let out. The evaporator keeps the
  air's heat, the coil adds neither warmth nor water, and the last stage is within the limits.
- No fog forms inside the air handler. Water is added only by the evaporator, and leaves only at the
  intake or the coil.

**Chilling is chosen only when mixing and evaporation can't meet the limits.** It's proved that the
chiller is off whenever some setting would do without it. When it's on, no other setting would give
it less to do.

**A narrow range of humidity never hides a mix that would do.** Real dampers can stop between two
tenths of a degree. It's proved that if air would meet the limits there, and mixing can reach the
tenth on each side, then the page uses no chiller and no water. That leaves out the last part of a
tenth before the outside damper gets to its minimum, however wide the limits are. It's also proved
that the two limits on humidity stay a point apart, and that one pushes the other no further than
that. How a link is widened is only tested.

**A better plant never gets a worse answer.** It's proved that a colder coil, a larger chiller, an
evaporator, a lower minimum of outside air or wider limits never make weather unreachable, and never
add to the chiller's load. It isn't proved that they take no more water, or cost no more.

**No water is used where mixing alone would do.** That's proved, and so is that the supply is then
the coolest that would work.

**The figures are those of the stages.** These are proved, to within how the stages are rounded:

- The liters evaporated and condensed are the stages' change in moisture times the flow of air. The
  damper's position and the liters of fog are right too.
- The chiller's load is the coil's drop in enthalpy times that flow. It's shown rounded up to a
  kilowatt, but its share of the heat and the year's chilling come from a figure in watts.
- Each hour of the year has the figures that its weather would be shown with. The year's hours,
  water, chilling and peak come from those, in all and for each mode. An unreachable hour adds no
  water or chilling to them.

**With the usual inputs, the chiller's load is near what ASHRAE's formula gives** for the same mixed
air, supply and flow of air. Those inputs have 1,000 kW of servers.

- In every weather, the load is proved to be at most 30 kW under and 101 kW over. Where the page
  says that the chillers can stay off, it's at most 8 kW under. A survey finds 13 kW under to 96 kW
  over, with the most in dry air at 60 °C.
- For other inputs, the proved bound can be larger than the load itself. It's 3.4% of all the air's
  cooling, by the evaporator as well as the coil, plus 3.4% of the heat in the water that evaporates
  or condenses, besides rounding. In the example under Limits, that's about 600 kW on a load of 678.
  Nothing is proved for mixed air above 28 g/kg.
- Nothing is proved about the mode or the water use that the formula would give. With the usual
  inputs, a survey finds that the chillers come on up to 1.1 °C sooner than by the formula, and
  never later.

**Costs are only ever compared over the same hours.** It's proved that every column of the bill adds
up just the hours that both designs can price, and that there's a bill whenever there's such an
hour. An hour can be priced unless it's unreachable for a reason other than the chiller's size. It's
also proved that a reachable hour is priced from the load, water and airflow of its weather, and
that the COP follows its line. The formulas for electricity, water bought, money, the sealed room
and the saving are only tested.

**Demand is charged on each month's peak.** It's proved that a month's peak is the highest draw of
its priced hours, or 0 if they draw nothing. An hour that's left out of the bill sets no peak, so
the real one can be far higher. In every column, "Peak demand" is proved to be the highest of its
twelve peaks, the charge to come from their sum, and the total to include the charge. The formulas
for an hour's draw and for the charge, and the lengths of the months, are only tested.

**The demand price changes only the demand charge, the totals and the savings.** It's proved that it
changes neither the hours that are priced nor the electricity, water or peak of any column, and that
a price of 0 makes the charge 0. That the totals and savings are then just those of the electricity
and water is only tested.

**A chiller's capacity never changes a cost.** It's proved that every hour gives the bill the same
load, airflow and water, whatever capacity is entered. The bill is given nothing else of the plant
but the servers' heat.

**The chiller needed is just enough.** It's proved that with that capacity or more, the chiller is
never too small in the year, and that with any less, it's too small for some hour. The capacity
that's entered doesn't change what's needed. Hours that are unreachable for another reason don't
count, so mending those can take a much larger chiller. The button, and the counts of hours by
reason, are only tested.

**The bill's inputs and the kept design never change how the plant runs.** The plant is given only
the current design and the weather, and it's proved that none of the bill's seven inputs changes
either. It's also proved that a kept design takes the current weather, pressure and prices, that a
swap loses nothing, and that the inputs listed as differing are just those that do. Listing the
evaporator among them is only tested.

The proofs rely on the saturation curve rising, and on its getting steeper above freezing. The build
makes a table of that curve, and stops if any entry is out of shape.

These are only tested:

- The formulas for saturation and enthalpy, which the claims share with the code, and those for
  humidity, dew point and wet bulb.
- The airflow in cubic meters, the evaporator's effectiveness, the figures per kilowatt-hour, the
  units, and reading links and EPW files. The EPW files in the tests are generated, and no published
  one was to hand.
- Typing, clicks, swipes and pinches. Touch is emulated in Chromium, and no real phone or pen has
  been tried. That a touch which only stops a scroll picks nothing was checked by hand.
- All that's drawn. Page tests read back the figures, the tables, the chart, the diagram and the
  calendar. They measure that the diagram's figures show whole, with long ones in smaller type,
  that the fog's label keeps clear of the chart's legend, and that the bill fits a phone.

## The code

In site/src, rules/ has the physics and the decision, with no page in it. Start at
rules/control.stet. rules/sweep.stet finds the same modes for a whole row of the chart at once, so a
change to which mode is chosen has to be made there too, or the proof fails. chart/ has the chart's
geometry, year/ the hourly weather and the bill, and views/ the markup, with a style sheet beside
each file. state.stet holds the inputs and the kept design. Anything that a finger can drag goes
through views/finger.stet, which tells that from a scroll or a pinch.

The page uses Stet's look, icons, data_table, toasts and uploads' file button. It leaves
range_slider, whose thumbs can't push each other or announce anything but a bare whole number. It
also leaves extra/zoomable, since a drag on the chart moves the weather and the scales grow by
themselves, and extra/panes, since the chart has a fixed shape. Reset, and a guideline that replaces
limits of your own, offer Undo in place of a dialog.
