// Takes drawn actions on both the server and the model. After each, the two have to agree on
// whether it was allowed, and on what people are shown.
import calls { Edit, Seen }
import codec
import sha256
import sim
import server/scenarios { kill, start }
import ../share/allowance { march, Meal, Period, usual_rates }
import ../share/money { Money }
import ../share/trip { Expense, Nights }
import ./account { signed_in }
import ./approvals { Exception, SeenDay }
import ./chain { Authority, Cover }
import ./company { hire, Person }
import ./drawing { drawn_steps, Step }
import ./expenses { Entry }
import ./main { play }
import ./model { Action, Claim, DraftEdit, Item, Model, Sort, Who }
import ./people
import ./rates
import ./receipts { bill }
import ./repayments { Offer }
import ./report { dinner, hotel, ticket, trip_on }
import ./reports
import ./shown { ShownDay, Summary }
import ./submitting

const receipt = "%PDF-1.4"

type Run {
  people: Map<Who, Person>,
  model: Model = Model {},
  summaries: List<Summary> = [],      // for each of the model's claims, as it was last shown
  line_ids: Map<Text, Text> = Map(),  // by label
}

test "the server agrees with the model, while the chain and the rates change" (seed: sim.Seed)
    with scenarios {
  set_time_limit(5m)
  play(() => {
    var run = Run()
    for step in drawn_steps(seed) { run.take_step(step) }
    kill()
    start([])
    for who in run.present() {
      run.compare_lists(who)
      for at in 0..run.summaries.size { run.compare_report(who, at) }
    }
  })
}

// What a report says about the day on which two trips meet.
data Overlap { has_expense: Bool, has_fare: Bool, has_stay: Bool, provided: List<Meal> }

// The runs above seldom tick a meal, or begin a stay, on such a day.
test "the server agrees with the model about two trips that meet" (out: Overlap, back: Overlap)
    with scenarios {
  set_time_limit(5m)
  play(() => {
    var run = Run()
    run.take_step(Step { actor: :fay, action: :add_rates(1, usual_rates) })
    var actions: List<Action> = [:start(2, if out.has_stay { 4 } else { 3 }), :start(3, 4)]
    for at, overlap in [out, back] {
      days: List<Int> = if overlap.has_expense { [2 + 2 * at, 3] } else { [2 + 2 * at] }
      for day in days {
        actions.push(:revise(at, :add(Item { label: "{at} {day}", day, cost: 195, guests: [] })))
      }

      for (is_there, sort) in [(overlap.has_fare, Sort.fare), (overlap.has_stay, Sort.stay(1))] {
        item = Item {
          label: "{at} {sort.name}",
          day: 3,
          cost: 140,
          guests: [],
          sort,
          has_receipt: true,
        }

        if is_there { actions.push(:revise(at, :add(item))) }
      }

      for meal in Set.of(overlap.provided) { actions.push(:revise(at, :tick(3, meal, true))) }
    }

    actions += [:submit(0), :submit(1), :take_back(0), :submit(1), :submit(0)]
    for action in actions { run.take_step(Step { actor: :ann, action }) }
  })
}

// When a stay begins, and how long it is.
data Booking { day: Int where 2 <= it <= 6, nights: Int where 1 <= it <= 3 }

// Nor do they often give one person two reports whose stays meet.
test "the server agrees with the model about stays in two reports" (first: Booking, second: Booking)
    with scenarios {
  set_time_limit(5m)
  play(() => {
    var run = Run()
    run.take_step(Step { actor: :fay, action: :add_rates(1, usual_rates) })
    var actions: List<Action> = [:start(2, 9), :start(2, 9)]
    for at, booking in [first, second] {
      stay = Item {
        label: "{at}",
        day: booking.day,
        cost: 300,
        guests: [],
        sort: :stay(booking.nights),
        has_receipt: true,
      }

      actions.push(:revise(at, :add(stay)))
    }

    actions += [:submit(0), :submit(1), :take_back(0), :submit(1), :submit(0)]
    for action in actions { run.take_step(Step { actor: :ann, action }) }
  })
}

fn Run.new() -> Run {
  Run {
    people: Map.of(
      Who.all,
      who => (who, hire(who.name, if who.is_finance() { :finance } else { :employee })),
    ),
  }
}

fn Run.take_step(edit self, step: Step) {
  Step { actor, action } = step
  if @model.allows(actor, action) {
    @send(actor, action)
    @model.apply(actor, action)
  } else {
    // A broken rule would get a 500, which isn't among these.
    expect @send(actor, action) fails e and e.kind is :invalid | :forbidden | :not_found
  }

  @compare_repayments()
  @compare_chain()
  for who in @present() {
    @compare_lists(who)
    if @summaries.size > 0 { @compare_report(who, @summaries.size - 1) }
  }
}

fn Run.present(self) -> List<Who> { Who.all.filter(who => not @model.posts[who].has_left) }

// ## Sending an action

fn Run.send(edit self, actor: Who, action: Action) {
  client = @people[actor].client
  match action {
    :start(first, last) => {
      id = client.send(Server.reports.start(trip_on(first, last)))
      @summaries.push(@people[actor].open(id).summary)
    }
    :revise(at, change) => @send_edit(actor, @summaries[at], change)
    :submit(at) => client.send(Server.submitting.submit(Seen.of(@summaries[at])))
    :take_back(at) => client.send(Server.submitting.take_back(Seen.of(@summaries[at])))
    :decide(at, item, approved, reason) => {
      (seen, line_id) = (@seen_day(at, item.day), @line_ids[item.label])
      client.send(Server.approvals.decide(seen, line_id, approved, reason))
    }
    :accept_rest(at, day) => client.send(Server.approvals.accept_rest(@seen_day(at, day)))
    :start_payment(at) => client.send(Server.repayments.start_payment(Seen.of(@summaries[at])))
    :cancel_payment(at) => client.send(Server.repayments.cancel_payment(Seen.of(@summaries[at])))
    :repay(at) => client.send(Server.repayments.mark_repaid(Seen.of(@summaries[at])))
    :place(who, boss, limit) => {
      post = @model.posts[who]
      was = Authority { boss_id: post.boss.map(it => @people[it].id), limit: post.limit }
      now = Authority { boss_id: boss.map(it => @people[it].id), limit }
      _ = client.send(Server.chain.set_authority(@people[who].id, Edit.of(was, now)))
    }
    :set_stand_in(who, stand_in) => {
      was = Cover { stand_in_id: @model.posts[who].stand_in.map(it => @people[it].id) }
      now = Cover { stand_in_id: stand_in.map(it => @people[it].id) }
      _ = client.send(Server.chain.set_stand_in(@people[who].id, Edit.of(was, now)))
    }
    :set_left(who, has_left) => {
      client.send(Server.people.set_disabled(@people[who].id, has_left))
      if @model.posts[who].has_left and not has_left { @people[who].client = signed_in(who.name) }
    }
    :add_rates(day, amounts) => {
      client.send(Server.rates.add(Period { starts: march(day), rates: amounts }))
    }
    :remove_rates(day, amounts) => {
      client.send(Server.rates.remove(Seen.of(Period { starts: march(day), rates: amounts })))
    }
  }
}

fn Run.send_edit(edit self, actor: Who, summary: Summary, change: DraftEdit) {
  (client, id) = (@people[actor].client, summary.id)
  match change {
    :change_trip(first, last) => {
      _ = client.send(Server.reports.change_trip(id, Edit.of(summary.trip, trip_on(first, last))))
    }
    :add(item) => {
      @line_ids[item.label] = client.send(Server.expenses.add(id, @entry(item)))
      if item.has_receipt { @send_edit(actor, summary, :set_receipt(item, true)) }
    }
    :set_receipt(item, true) =>
      client.send(Server.receipts.attach(id, @line_ids[item.label], bill(receipt)))
    :set_receipt(item, false) => {
      hash: Text? = if item.has_receipt { codec.hex(sha256.sha256(receipt)) } else { none }
      client.send(Server.receipts.remove(id, @line_ids[item.label], Seen.of(hash)))
    }
    :update(item) => {
      was = @model.claims.filter_map(it => it.items.get(item.label))[0]
      typed = Edit.of(@entry(was), @entry(item))
      _ = client.send(Server.expenses.update(id, @line_ids[item.label], typed))
    }
    :remove(item) => {
      client.send(Server.expenses.remove(id, @line_ids[item.label], Seen.of(@entry(item).expense)))
    }
    :tick(day, meal, is_provided) => {
      client.send(Server.expenses.set_provided(id, march(day), meal, is_provided))
    }
  }
}

fn Run.seen_day(self, at: Size, day: Int) -> Seen<SeenDay> {
  Summary { id, revision, .. } = @summaries[at]
  Seen.of(SeenDay { report_id: id, revision, date: march(day) })
}

fn Run.entry(self, item: Item) -> Entry {
  expense = match item.sort {
    :meal => dinner(item.cost, item.guests.map(guest => @people[guest].id))
    :fare => ticket(item.cost)
    :stay(nights) => hotel(item.cost, Nights.of(nights))
  }

  Entry { date: march(item.day), expense: Expense { ..expense, description: item.label } }
}

// ## Comparing what's shown

fn Run.position(self, id: Str) -> Size {
  @summaries.find_where(it => it.id == id) else panic("nobody started that report")
}

fn Run.warnings(self, report: Claim) -> List<(Int, Money, Money?)> {
  @model.warnings(report) + @model.cap_warnings(report)
}

fn Run.compare_repayments(edit self) {
  for with_repaid in [false, true] {
    listed = @people[:fay].client.send(Server.repayments.list(with_repaid))
    summaries = listed.map(it => it.summary)
    @compare_summaries(summaries, it => not it.is_draft() and (with_repaid or not it.is_repaid))
    for row in listed {
      at = @position(row.summary.id)
      @compare_offer(:fay, at, row.offer)
      expect row.has_warnings == not @warnings(@model.claims[at]).is_empty()
    }
  }
}

// Finance has to be able to reach everyone whose boss, limit or stand-in can still matter.
fn Run.compare_chain(self) {
  needed = Who.all.filter(who => {
    not @model.posts[who].has_left
      or @model.posts[who].stand_in is not none
      or @model.posts.any((_, post) => post.boss == who or post.stand_in == who)
      or @model.claims.any(it => it.owner == who and @model.status(it) is :waiting | :stuck)
  })

  listed = @people[:fay].client.send(Server.chain.everyone()).filter(it => it.name != "Admin")
  expect listed.map(it => it.id) == needed.map(who => @people[who].id)
  expect listed.map(it => it.stand_in?.name)
    == needed.map(who => @model.posts[who].stand_in.map(it => Text(it.name)))
}

fn Run.compare_lists(edit self, who: Who) {
  (client, model) = (@people[who].client, @model)
  @compare_summaries(client.send(Server.reports.mine()), it => it.owner == who)
  inbox = @people[who].inbox()
  @compare_exceptions(inbox, (report, day) => model.waits_for(who, report, day))
  decided = client.send(Server.approvals.decided())
  @compare_exceptions(decided, (report, day) => {
    report.items_on(day).any(it => it.verdict?.manager == who)
      and not model.waits_for(who, report, day)
  })

  last_decided = decided.map(shown => {
    model.decisions.find_last_where(it => it == (who, @position(shown.which.report_id)))
      else panic("they decided nothing in it")
  })

  expect last_decided == last_decided.sorted().reversed()

  has_approvals = model.posts[who].limit is not none
    or model.posts.any((_, post) => post.stand_in == who)
    or model.claims.any(report => report.items.any((_, it) => it.verdict?.manager == who))
  expect client.send(Server.approvals.waiting_count())
    == if has_approvals { some(inbox.size) } else { none }
}

fn Run.compare_summaries(edit self, listed: [Summary], belongs: fn(Claim) -> Bool) {
  expect listed.size == @model.claims.count(belongs)
  expect Set.of(listed.map(it => it.id)).size == listed.size
  for summary in listed {
    at = @position(summary.id)
    report = @model.claims[at]
    expect belongs(report) and summary.employee == report.owner.name
    expect summary.totals == @model.totals(report, report.items.values())
    expect summary.status == @model.status(report)
    expect summary.payment?.officer == report.being_paid_by?.name
    @summaries[at] = summary
  }
}

fn Run.compare_exceptions(self, listed: [Exception], belongs: fn(Claim, Int) -> Bool) {
  expect listed.size == @model.claims.sum(it => it.days().count(day => belongs(it, day)))
  expect Set.of(listed.map(it => it.which)).size == listed.size
  for it in listed {
    report = @model.claims[@position(it.which.report_id)]
    expect belongs(report, it.day.date.day)
    @compare_day(report, it.day)
  }
}

fn Run.compare_report(self, who: Who, at: Size) {
  (report, id) = (@model.claims[at], @summaries[at].id)
  if who != report.owner and (not who.is_finance() or report.is_draft()) {
    expect @people[who].open(id) fails e and e.kind is :not_found
    return
  }

  opened = @people[who].open(id)
  expect opened.summary == @summaries[at]
  expect opened.may_take_back == @model.allows(who, :take_back(at))
  @compare_offer(who, at, opened.offer)
  expect opened.warnings.map(it => (Int(it.date.day), it.was, it.now))
    == if who.is_finance() { @warnings(report) } else { [] }
  expect opened.days.map(it => it.date) == report.days().map(march)
  for day in opened.days { @compare_day(report, day) }
}

fn Run.compare_offer(self, who: Who, at: Size, offer: Offer) {
  report = @model.claims[at]
  is_owed = report.owner == who and not report.is_draft() and not report.is_repaid
  expect (offer is :left_to_others) == (who.is_finance() and is_owed)
  expect (offer is :start) == @model.allows(who, :start_payment(at))
  expect (offer is :finish_or_cancel) == @model.allows(who, :repay(at))
}

fn Run.compare_day(self, report: Claim, sent: ShownDay) {
  day = Int(sent.date.day)
  items = report.items_on(day)
  expect sent.allowance == @model.allowance(report, day)
  expect sent.spent_from_allowance == items.filter(it => it.sort is :meal).sum(it => it.cost)
  expect sent.totals == @model.totals(report, items)
  expect sent.route?.approver == @model.signer(report, day)?.name
  expect sent.route?.standing_in_for == @model.route(report, day)?.1?.name
  expect sent.lines.size == items.size
  for item in items {
    line = sent.lines.first_where(it => it.id == @line_ids[item.label]) else panic("a line is lost")
    expect line.expense == @entry(item).expense
    expect (line.budget.spent, line.budget.cap) == @model.measure(report, item)
    expect line.needs_manager == not @model.passes(report, item)
    expect (line.receipt_hash is not none) == item.has_receipt
    expect line.totals == @model.totals(report, [item])
    expect line.decision?.manager == item.verdict?.manager.name
    expect line.decision?.reason == item.verdict?.reason
  }
}
