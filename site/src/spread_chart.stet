// A band from the village with the least to the one with the most, after each harvest.
import ../../share/measures { KgPerHousehold }
import ../../src/overview { Spread, Step }

// The drawing is 100 units each way, and is stretched to fit. Its labels are outside it, so that
// they stay the same size on a phone.
pub view SpreadChart(steps: [Step]) {
  first = steps.first() else return
  last = steps.last() else return
  top = max(last.spread.most.units.ceil_div(100), 1)  // This is in whole kilograms.
  upper = points(steps, top, spread => spread.most)
  lower = points(steps, top, spread => spread.least)

  <div class="chart">
    <div class="y-axis"><span>"{top} kg"</span><span>"0"</span></div>
    <svg
      viewBox="0 0 100 100"
      preserveAspectRatio="none"
      role="img"
      aria-label="Villages now have from {last.spread.least} to {last.spread.most} kg a household."
    >
      <polygon class="band" points={(upper + lower.reversed()).join(" ")}/>
      <polyline class="even" points={points(steps, top, spread => spread.average).join(" ")}/>
    </svg>
    <div class="x-axis"><span>{label(first)}</span><span>{label(last)}</span></div>
  </div>
  <p class="legend">
    <span><i class="band"></i>"From the least to the most per household"</span>
    <span><i class="even"></i>"Even share"</span>
  </p>
}

fn label(step: Step) -> Text {
  percent = step.spread.evenness else return "Harvest {step.harvest_number}"
  "Harvest {step.harvest_number}: {percent}% even"
}

fn points(steps: [Step], top: Int, figure: fn(Spread) -> KgPerHousehold) -> List<Text> {
  List.filled_by(steps.size, i => {
    x = 100.0 * F64(i) / F64(max(steps.size - 1, 1))
    y = 100.0 - F64(figure(steps[i].spread).units) / F64(top)
    "{x.to_fixed(1)},{y.to_fixed(1)}"
  })
}
