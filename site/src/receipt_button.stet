// Attaches a receipt to a draft's line, or removes the one that it has.
import calls
import icons { Icon }
import uploads
import ../../src/receipts
import ../../src/shown { ShownLine }

action attach(file: File, report_id: Text, line_id: Text) {
  overlap if running

  _ = await uploads.send(
    file,
    () => await Server.receipts.attach(report_id, line_id, file),
    group: line_id,
  )
}

pub view ReceiptButton(report_id: Text, line: ShownLine) {
  live decision = calls.deciding_on(line.receipt_hash)
  live name = line.expense.description

  if line.receipt_hash is not none {
    <button
      class="ghost icon small"
      aria-label="Remove the receipt for {@name}"
      data-tip="Remove the receipt"
      on.click={await Server.receipts.remove(report_id, line.id, @decision.seen)}
    >
      <Icon name={icons.file_x}/>
    </button>
  } else {
    <uploads.FileButton
      class="ghost icon small"
      aria-label="Attach a receipt for {@name}"
      data-tip="Attach a receipt"
      accept="image/jpeg,image/png,application/pdf"
      multiple={false}
      on.files={for file in value { attach(file, report_id, line.id) }}
    >
      <Icon name={icons.paperclip}/>
    </uploads.FileButton>
  }
}
