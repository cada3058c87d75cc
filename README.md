# Cooling With Outside Air

A moist air calculator for data centers. It finds the blend of outside air, return air and
evaporation that keeps a server room within its limits, and says when the chillers can stay off.
It's a web page with no server, written in Stet. Stet's pages are experimental, and this one has
only been tried in Chromium.

    stet run --watch    # serves it at http://127.0.0.1:8080
    stet test           # runs the tests
    stet prove          # proves the claims
    stet release        # writes the site to site/dist

## Using it

- **Enter the weather,** or drag it on the chart, along with the servers' heat, the supply limits
  and the equipment. The page gives the damper positions, the water use and the chiller's load, and
  plots each stage of the air. The chart's colors show the mode that every other weather would need.
- **Try a whole year.** Open your site's EPW weather file, or pick one of six made-up climates, to
  get hours, water and chilling by mode. Pick any hour of the calendar to see it on the chart.
- **Share it.** The address holds the inputs, so a link or a bookmark brings them back. It doesn't
  hold a weather file.

## The model

SPEC.md leaves these open, so they were decided here.

- The room is in a steady state. Return air is the supply, warmer by the rise across the servers.
- Air is mixed, then wetted, then chilled. There's no heater, and no reheat.
- Mixing alone is preferred, at the coolest supply that works. With evaporation, a warmer supply is
  chosen to save water, though it isn't always the very least.
- A damper's position is its share of the airflow. The evaporator can reach any air within the
  limits, and the page shows the effectiveness that this takes.
- A coil pulls air toward saturation at its own temperature, so it dries only as it cools.
- Outdoor water past saturation is fog, which drains at the intake.
- Weather is unreachable if the chiller is too small, the coil is too warm, the least outside air is
  too cold, the air is too dry with no evaporator, or the limits contradict each other.
- Saturation follows ASHRAE's equations, over ice below freezing. Enthalpy is linear, at 1.025 kJ/kg
  for a degree and 2.5 kJ for a gram of water. From −10 to 45 °C and up to 25 g/kg, that's within
  1.3 kJ/kg of ASHRAE's formula.
- Air is counted in steps of 0.1 °C and 0.001 g/kg. The ASHRAE envelopes and the handbook's values
  in the tests were written from memory, so check the limits against your own copy.

## The rules, and what's proved

The proofs are about that model, for every design and weather that can be entered.
rules/setting.stet says what the equipment can do, apart from the code that searches.

**Every weather gets exactly one mode, or is marked unreachable.** It's proved that just one mode
describes the setting that's chosen, and that the setting meets the limits within the chiller's
capacity. It's also proved that weather is unreachable only if no setting would do, where the
dampers move in steps of 0.1% while the chiller runs. The reason that's given is only tested.

**Air is never shown holding more water than saturation allows, and any excess appears as
condensation.** It's proved that no stage, no point on the lines between stages and no dot of the
year is past saturation. It's proved that the outdoor water past saturation is counted as
condensed, that each stage accounts for all the water that reaches it, and that the last stage is
within the limits. The values at the stages in between, and that each takes in what the one before
let out, are only tested.

**Chilling is chosen only when mixing and evaporation can't meet the limits.** It's proved that the
chiller is off whenever any supply air and any blend of the dampers would do without it. When it's
on, no other setting, in steps of 0.1%, would give it less to do.

These are only tested:

- The formulas for saturation and enthalpy, which the claims share with the code, and those for
  humidity, dew point and wet bulb.
- The figures in liters, kilowatts and airflow, the units, the year's totals, and reading links and
  EPW files. The EPW files in the tests are generated, and no published one was to hand.
- All that's drawn. Page tests read back the figures, the tables, the chart, the diagram and the
  calendar.
- The chart's colors. They come from the proved decision, in 350 rows that are tried every 2 °C and
  searched to 0.1 °C where the mode changes. So a sliver that's under 2 °C wide, with the same color
  on both sides, can be missed. The answer for the weather that's entered doesn't depend on them.

## The code

In site/src, rules/ has the physics and the decision, with no page in it. Start at
rules/control.stet. chart/ has the chart's geometry, year/ the hourly weather, and views/ the
markup, with a style sheet beside each file. state.stet holds the inputs.

The page uses Stet's look, icons, data_table, range_slider, toasts and uploads' file button. It
leaves extra/zoomable, since a drag on the chart moves the weather and the scales grow by
themselves, and extra/panes, since the chart has a fixed shape. Reset offers Undo in place of a
dialog.
