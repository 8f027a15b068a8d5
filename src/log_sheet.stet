// The whole log as a spreadsheet, for the review that follows a storm.
import csv
import server/backend
import server/http { Request, SignedIn }
import server/sheets
import server/verbs { Verbs }
import ./history
import ./state { database, State }

pub fn add_route(edit router: backend.Router) {
  router.read("GET /log.csv", (_: SignedIn<Text>, request: Request) => {
    database.read(request, db => sheets.download("log.csv", sheet_of(db)))
  })
}

fn sheet_of(db: State) -> csv.Writer {
  var sheet = csv.Writer.for_people(',', [:words])
  sheet.write_row([
    "When (UTC)", "Who", "What", "System", "Setting", "From", "To", "Incident", "Why",
  ])
  for row in db.log.all() {
    line = history.line(db, row.key(), row.value())
    incidents = [line.incident, line.receiver].filter_map(incident => incident)
    sheet.write_row([
      "{line.signed.at}",
      line.signed.by,
      line.kind.label,
      line.setting?.system else "",
      line.setting?.name else "",
      line.from else "",
      line.to else "",
      incidents.map(incident => "#{incident.id} {incident.title}").join(" to "),
      line.note,
    ])
  }

  sheet
}
