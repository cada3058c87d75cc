// What someone should know before they rely on the numbers.
import ../rules/running_cost { cool_rating, hot_rating }
import ../state

pub view Assumptions() {
  live (rise, outdoors) =
    (state.unit(:temperature_rise).entry(30), state.unit(:temperature).entry(550))
  live (cool, hot) =
    (state.unit(:temperature).entry(cool_rating), state.unit(:temperature).entry(hot_rating))

  <section class="assumptions">
    <h2>"How it's worked out"</h2>
    <dl>
      <Assumption name="The room is steady">
        "Servers add heat and no water, so the return air is the supply, only warmer. "
        "The fans move just enough air for the rise that you give. Count their heat with the servers'."
      </Assumption>
      <Assumption name="The chiller comes last">
        "Mixing is tried first, then evaporation, at each tenth of a degree Celsius within the limits. "
        "If neither will do, the setting with the least chilling is used."
      </Assumption>
      <Assumption name="The equipment is ideal">
        "A damper's position is its share of the airflow. Water use is what evaporates, with no bleed-off. "
        "Check that your evaporator is as effective as the diagram asks."
      </Assumption>
      <Assumption name="A coil dries only as it cools">
        "It pulls the air toward saturation at its own temperature, which is whichever dries best, down to "
        "the coldest that you give. There's no heater. "
        "Its load is the heat that it removes, and not the electricity that it uses."
      </Assumption>
      <Assumption name="Enthalpy is linear">
        "With the usual inputs, the chiller's load may be up to 3% of the servers' heat below what ASHRAE's "
        "formula gives for the same stages, or about 10% above it in very hot, dry weather. "
        "The error grows as the rise shrinks. With 1,000 kW of servers and a rise of {@rise}, in perfectly "
        "dry air at {@outdoors}, this page gives 678 kW where the formula gives 327 kW."
      </Assumption>
      <Assumption name="Humidity below freezing is over ice">
        "Below freezing, humidity is taken over ice, as ASHRAE does, so a dew point there is a frost point. "
        "Weather reports usually give it over water, and the page then finds too little moisture."
      </Assumption>
      <Assumption name="The bill is added up hour by hour">
        "The chiller uses its load divided by its COP, which follows the outdoor temperature in a straight "
        "line from {@cool} to {@hot}, and is level beyond them. The fans use the airflow times the fan power. "
        "Water bought is what evaporates, times cycles ÷ (cycles − 1) for the bleed-off. "
        "The bill leaves out pumps and cooling towers."
      </Assumption>
      <Assumption name="Demand is charged on each month's peak">
        "An hour's draw is the chiller's electricity plus the fans', without the servers' own power. "
        "A month's peak is the highest draw of its priced hours, and each column has its own. "
        "Peak demand is the highest of those peaks. The demand charge is the monthly peaks added together, "
        "times the demand price, and is part of the total cost. "
        "There's no ratchet, and no rate by season or time of day."
      </Assumption>
      <Assumption name="Costs are compared over the same hours">
        "Chillers alone is a sealed room whose chiller takes all the servers' heat, with this design's COP "
        "and fan electricity, and no water. A kept design uses the current pressure, prices and year. "
        "An hour whose chiller is too small is priced as if it were large enough, and any other unreachable "
        "hour is left out of every column. The chiller needed is the least that's never too small all year."
      </Assumption>
    </dl>
  </section>
}

view Assumption(name: Str, children: view()) {
  <div><dt>{name}</dt><dd>children()</dd></div>
}
