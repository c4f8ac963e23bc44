// A bar for each village's kilograms per household, against a line for an even share.
import ../../share/measures { KgPerHousehold }
import ../../src/overview { Share }
import ./words

// The bars start from zero, so that a small difference looks small.
pub view ShareBars(shares: [Share], average: KgPerHousehold) {
  live most = shares.map(share => share.per_household.units).max() else 0

  <ul class="bars">
    for share in shares {
      <li>
        <span class="name">
          {share.name}
          if share.is_paused { " " <span class="badge">"Paused"</span> }
        </span>
        <span class="track" aria-hidden="true">
          <span class="bar" style.width="{percent(share.per_household.units, @most)}%">
            <span
              class="awaited"
              style.width="{percent(share.awaited_kg.units, share.kg.units)}%"
            ></span>
          </span>
          <span class="even" style.left="{percent(average.units, @most)}%"></span>
        </span>
        <strong class="number">{words.share(share.per_household)}</strong>
      </li>
    }
  </ul>
  <p class="legend">
    <span><i class="bar"></i>"Confirmed"</span>
    <span><i class="awaited"></i>"Not confirmed yet"</span>
    <span><i class="even"></i>"Even share"</span>
  </p>
}

fn percent(part: Int, whole: Int) -> F64 {
  if whole == 0 { 0.0 } else { (1_000.0 * F64(part) / F64(whole)).round() / 10.0 }
}
