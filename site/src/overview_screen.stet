// The first screen: everything that needs putting back.
import ../../src/account
import ../../src/overview
import ./checklist { Checklist }
import ./layout { Shell }

view OverviewScreen() at "/" in Shell {
  live me = await Server.account.me()
  live overview = await Server.overview.get()

  <title>"Overview"</title>
  <header><h1>"Overview"</h1></header>
  <Checklist
    heading="To restore"
    due={@overview.due}
    may_work={@me.may_work}
    empty="Every setting is at its proper value."
  />
}
