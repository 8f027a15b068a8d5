import test_tabs { css, open_tab }
import server/scenarios { anonymous }
import ./account { joined }
import ./main { play }

test "only someone who has signed in sees the settings" with scenarios, test_tabs {
  play(() => {
    expect anonymous().send(Server.settings.list()) fails e and e.kind is :signed_out
    expect open_tab("/settings").is_visible("Sign in")
    expect joined("vi").open_tab("/settings").has_text(css("main"), "No settings are listed yet.")
  })
}
