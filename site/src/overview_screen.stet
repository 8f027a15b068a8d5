// The first screen.
import ./layout { Shell }

view Overview() at "/" in Shell {
  <title>"Overview"</title>
  <header><h1>"Overview"</h1></header>
}
