// A picture or a PDF that backs up one line. Whoever may see the line may see its receipt.
import calls { Seen, Upload }
import server/backend { After, Request, Tx, User }
import server/backend_uploads { SavedFile }
import server/http
import ./access
import ./report { Line }
import ./state { database, State }

export mutation attach(
  _: User,
  id: Text,
  line_id: Text,
  file: Upload<10_000_000>,
) -> After<NewReceipt, ()> {
  run in background

  After(NewReceipt { id, line_id, file })
}

data NewReceipt { id: Text, line_id: Text, file: Upload<10_000_000> }

NewReceipt is backend_uploads.Change {
  fn save(self, user: User, edit db: State, edit _tx: Tx, file: SavedFile) {
    if not file.is_picture() and file.media_type != "application/pdf" {
      fail calls.invalid("A receipt has to be a JPEG, a PNG or a PDF.")
    }

    var draft = access.own_draft(db, user, @id)
    (day_at, line_at) = draft.find_line(@line_id)
    draft.set_line(day_at, line_at, Line { ..draft.days[day_at].lines[line_at], receipt: file })
    db.revise(user.id, @id, draft)
  }
}

// `seen` is the receipt's hash.
export mutation remove(user: User, edit db: State, id: Text, line_id: Text, seen: Seen<Text?>) {
  var draft = access.own_draft(db, user, id)
  (day_at, line_at) = draft.find_line(line_id)
  line = draft.days[day_at].lines[line_at]
  seen.check_unchanged(line.receipt?.file.sha256)
  draft.set_line(day_at, line_at, Line { ..line, receipt: none })
  db.revise(user.id, id, draft)
}

pub fn send(
  caller: http.SignedIn<Text>,
  edit out: http.Stream,
  request: Request,
  id: Str,
  line_id: Str,
) {
  folder = database.upload_folder()
  backend_uploads.send(request, caller, database.state(), folder, edit out, (db, user) => {
    lines = access.visible_days(db, user, id).flat_map(day => day.lines)
    lines.first_where(line => line.id == line_id)?.receipt else fail calls.not_found()
  })
}
