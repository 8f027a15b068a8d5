import test_tabs { css }
import server/scenarios { kill, start, wait }
import ./catalog { standing_of }
import ./main { play }
import ./people { engineer }
import ./restoring { leftover_refresh }

const confirm_refresh = "Confirm that Refresh is set to 10 s"
const withdraw_refresh = "Withdraw the confirmation that Refresh is set to 10 s"

test "a leftover that was confirmed by mistake is listed again, with its incident and its age"
    with scenarios, test_tabs {
  play(() => {
    (ann, bo) = (engineer("ann"), engineer("bo"))
    refresh = leftover_refresh(ann)
    wait(1h)
    (own, other) = (ann.open_tab("/"), bo.open_tab("/"))
    own.click(confirm_refresh)
    wait(15s)
    own.click(withdraw_refresh)
    own.click("Withdraw it")
    wait(15s)

    if each(false, true) {
      kill()
      start([])
      for tab in [own, other] { tab.reload() }
    } else {
      // Bo's step had been ticked off, so it comes back as a warning.
      expect other.has_text(css(".overtaken"), "It should still be 10 s")
    }

    for tab in [own, other] {
      expect tab.is_visible("A confirmation was withdrawn, so check what it's really at")
      expect tab.is_visible("Left over from Storm, which ended 1 hour ago")
      expect tab.count(css(".done")) == 0
    }

    expect own.is_visible(confirm_refresh)
    own.visit("/incidents")
    expect own.texts(css("tbody .badge")) == ["Ended", "1 left over"]
    own.visit("/log")
    expect own.texts(css("tbody .badge"))[..2] == ["Confirmation withdrawn", "Restored"]

    if other.is_visible("Got it, for Refresh") { other.click("Got it, for Refresh") }
    other.click(confirm_refresh)
    expect standing_of(ann, refresh).status is :normal
  })
}
