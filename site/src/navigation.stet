// The links along the top of each screen, or along the bottom on a phone.
import icons { Icon }
import router
import ../../src/account { Me, MyVillage }

pub view Navigation(me: Me) {
  live path = router.segments()
  live is_home = me.village is some(village) and @path.join("/") == "villages/{village.id}"
  live current = if @is_home { none } else { some(@path.first() else "") }

  <nav>
    <NavLink section="" current={@current} icon={icons.chart_bar} label="Season"/>
    if me.village is some(village) { <MyVillageLink village={village} is_current={@is_home}/> }
    <NavLink section="harvests" current={@current} icon={icons.beef} label="Harvests"/>
    <NavLink section="villages" current={@current} icon={icons.house} label="Villages"/>
    <NavLink section="record" current={@current} icon={icons.scroll_text} label="Record"/>
    if me.is_committee {
      <NavLink section="people" current={@current} icon={icons.users} label="People"/>
    }
  </nav>
}

view NavLink(section: Str, current: Str?, icon: icons.Drawing, label: Str) {
  <a href="/{section}" aria-current={if current == section { "page" }}>
    <Icon name={icon}/>{label}
  </a>
}

view MyVillageLink(village: MyVillage, is_current: Bool) {
  <a href="/villages/{village.id}" aria-current={if is_current { "page" }}>
    <Icon name={icons.truck}/>
    "Deliveries"
    if village.awaited > 0 { <span class="count">{village.awaited}</span> }
  </a>
}
