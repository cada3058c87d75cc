// What someone should know before they rely on the numbers.
import ../state

pub view Assumptions() {
  live (rise, outdoors) =
    (state.unit(:temperature_rise).entry(30), state.unit(:temperature).entry(550))

  <section class="assumptions">
    <h2>"How it's worked out"</h2>
    <dl>
      <Assumption name="The room is steady">
        "Servers add heat and no water, so the return air is the supply, only warmer. "
        "The fans move just enough air for the rise that you give. Count their heat with the servers'."
      </Assumption>
      <Assumption name="The chiller comes last">
        "Mixing is tried first, then evaporation, at each tenth of a degree Celsius within the limits. "
        "If neither will do, the setting with the least chilling is used."
      </Assumption>
      <Assumption name="The equipment is ideal">
        "A damper's position is its share of the airflow. Water use is what evaporates, with no bleed-off. "
        "Check that your evaporator is as effective as the diagram asks."
      </Assumption>
      <Assumption name="A coil dries only as it cools">
        "It pulls the air toward saturation at its own temperature, which is whichever dries best, down to "
        "the coldest that you give. There's no heater. "
        "Its load is the heat that it removes, and not the electricity that it uses."
      </Assumption>
      <Assumption name="Enthalpy is linear">
        "With the usual inputs, the chiller's load may be up to 3% of the servers' heat below what ASHRAE's "
        "formula gives for the same stages, or about 10% above it in very hot, dry weather. "
        "The error grows as the rise shrinks. With 1,000 kW of servers and a rise of {@rise}, in perfectly "
        "dry air at {@outdoors}, this page gives 678 kW where the formula gives 327 kW."
      </Assumption>
      <Assumption name="Humidity below freezing is over ice">
        "Below freezing, humidity is taken over ice, as ASHRAE does, so a dew point there is a frost point. "
        "Weather reports usually give it over water, and the page then finds too little moisture."
      </Assumption>
    </dl>
  </section>
}

view Assumption(name: Str, children: view()) {
  <div><dt>{name}</dt><dd>children()</dd></div>
}
