import test_tabs
import server/scenarios
import ./main { play }
import ./people { invited }

test "a new league has no nights" with scenarios, test_tabs {
  play(() => {
    expect invited("ann").0.open_tab("/").is_visible("No night is planned yet.")
  })
}
