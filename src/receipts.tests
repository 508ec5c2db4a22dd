import test_tabs { css }
import server/scenarios { wait }
import ./company { Company, Person, usual_company }
import ./main { play }
import ./report { dinner, ticket }

with scenarios

pub fn bill(contents: Str) -> Upload<10_000_000> {
  Upload<10_000_000> {
    client_file_name: "bill.pdf",
    client_content_type: "application/pdf",
    bytes: concat([contents]),
  }
}

// Makes the call that attaches this file to a report's first line.
pub fn attaching(owner: Person, id: Str, contents: Str) -> calls.ExportCall<()> {
  Server.receipts.attach(id, owner.open(id).days[0].lines[0].id, bill(contents))
}

test "a receipt is seen by just those who see its line, and is fixed once it's submitted" {
  play(() => {
    Company { ann, bo, cy, fay } = usual_company()
    id = ann.draft(2, [dinner(250)])
    expect ann.client.send(attaching(ann, id, "<script>")) fails e and e.message.contains("a PDF")
    expect bo.client.send(attaching(ann, id, "%PDF-1.4")) fails e and e.kind is :not_found
    ann.client.send(attaching(ann, id, "%PDF-1.4"))

    (path, everyone) =
      (Text("/receipts/{id}/{ann.open(id).days[0].lines[0].id}"), [ann, bo, cy, fay])
    expect everyone.map(it => it.client.get(path).status()) == [200, 404, 404, 404]
    ann.submit(id)
    expect everyone.map(it => it.client.get(path).status()) == [200, 200, 404, 200]
    expect ann.client.send(attaching(ann, id, "%PDF-1.5")) fails e
      and e.message.contains("has been submitted")
  })
}

test "an employee attaches a receipt, and removes it" with test_tabs {
  play(() => {
    ann = usual_company().ann
    tab = ann.client.open_tab("/reports/{ann.draft(2, [dinner(250)])}")
    tab.add_file("bill.pdf", "application/pdf", "%PDF-1.4")
    tab.type(css("input[type=file]"), "bill.pdf")
    expect ann.client.get(tab.attribute("Receipt", "href") else "").body == "%PDF-1.4"
    tab.click("Remove the receipt for Steakhouse")
    expect not tab.is_visible("Receipt")
  })
}

test "a removal that arrives late doesn't delete a newer receipt" with test_tabs {
  play(() => {
    ann = usual_company().ann
    id = ann.draft(2, [dinner(250)])
    ann.client.send(attaching(ann, id, "%PDF-1.4 blurred"))
    laptop = ann.client.open_tab("/reports/{id}")
    laptop.set_network(:late_request(5s))
    laptop.click("Remove the receipt for Steakhouse")
    ann.client.send(attaching(ann, id, "%PDF-1.4 sharp"))
    wait(10s)
    line_id = ann.open(id).days[0].lines[0].id
    expect ann.client.get("/receipts/{id}/{line_id}").body == "%PDF-1.4 sharp"
  })
}

test "a fare keeps its receipt through an edit of both its amount and its day" {
  play(() => {
    ann = usual_company().ann
    id = ann.draft(2, [], last: 5)
    line_id = ann.spend(id, 2, ticket(400))
    ann.correct(id, line_id, 3, ticket(500))
    expect ann.client.get("/receipts/{id}/{line_id}").body == "%PDF-1.4"
    expect ann.open(id).days.map(day => day.lines.map(it => (it.expense.amount, it.needs_manager)))
      == [[], [(500, false)], [], []]
  })
}
