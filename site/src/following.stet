// A step outlasts its setting's place in a list, so the page has to go on following that setting.
import ../../src/catalog
import ../../src/standing { Standing }

// This draws nothing. It reports each setting that's listed, and fetches any other that's watched.
// If it edited the caller's map instead, each fetch would draw it again, which slows a long list.
pub view FollowSettings(listed: Map<Text, Standing>, watched: List<Text>, on.see: List<Standing>) {
  task report_listed {
    restart on listed

    on.see(listed.values())
  }

  for id in watched if not listed.has(id) {
    <Watch id={id} on.change={on.see([value])}/>
  }
}

view Watch(id: Text, on.change: Standing) {
  live page = Server.catalog.one(id)

  task report {
    restart on @page

    if @page is some(loaded) { on.change(loaded.standing) }
  }
}
