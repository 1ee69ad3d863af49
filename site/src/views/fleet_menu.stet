// The ways to bring a whole fleet in, and to take one or its steps away.
import browser
import icons { Icon }
import widgets/menus { Menu, MenuItem }
import ../changes
import ../examples { Example }
import ../outages { steps_to_download }
import ../spreadsheet
import ../state

pub view FleetMenu(on.import, on.help) {
  <Menu class="ghost">
    view label() { "Fleet" <Icon name={icons.chevron_down}/> }
    <MenuItem on.click={changes.start_empty()}>
      <Icon name={icons.file_plus}/>"Start empty"
    </MenuItem>
    <MenuItem on.click={on.import()}><Icon name={icons.upload}/>"Import a spreadsheet…"</MenuItem>
    <MenuItem on.click={Files.download(File([spreadsheet.write(state.now)], "fleet.csv"))}>
      <Icon name={icons.download}/>"Export as a spreadsheet"
    </MenuItem>
    <MenuItem
      disabled={state.current.needs_planning}
      on.click={Files.download(File([steps_to_download(state.current)], "steps.txt"))}
    >
      <Icon name={icons.list_checks}/>"Download the steps"
    </MenuItem>
    <hr/>
    for example in Example.all {
      <MenuItem on.click={changes.open(example.job())}>"Example: {example.label}"</MenuItem>
    }
    <hr/>
    <MenuItem on.click={on.help()}><Icon name={icons.keyboard}/>"Keyboard shortcuts"</MenuItem>
  </Menu>
}
