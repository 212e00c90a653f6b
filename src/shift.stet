// Runs the morning with a task for each analyzer, all working at once, and one for the lab.
//
// The lab's clock doesn't pass a minute until every answer that is due then has come in. So the
// outcome doesn't depend on the pace, the speed of this computer, or the order in which tasks run.
import tasks
import ./lab { Answer, Event, Lab }
import ./morning { AnalyzerId, Minute, Morning }
import ./simulator { Device, Order, Truth }

data Ticket { order: Order, starts: Minute, ends: Minute }

// Each analyzer has a tray for its next job, and one for its answer.
type Trays { tickets: Map<AnalyzerId, Ticket> = Map(), answers: Map<AnalyzerId, Answer> = Map() }

shared port Bench = Trays { put_ticket, take_ticket, put_answer, take_answer }

const ticket_added = tasks.Notify.new()
const answer_added = tasks.Notify.new()

fn Trays.put_ticket(edit self, id: AnalyzerId, ticket: Ticket) {
  @tickets[id] = ticket
  ticket_added.derive(Int(id)).wake_all()
}

fn Trays.take_ticket(edit self, id: AnalyzerId) -> Ticket? { @tickets.swap_remove(id) }

fn Trays.put_answer(edit self, id: AnalyzerId, answer: Answer) {
  @answers[id] = answer
  answer_added.wake_all()
}

fn Trays.take_answer(edit self, id: AnalyzerId) -> Answer? { @answers.swap_remove(id) }

// Works on one job after another, until it's canceled.
fn operate(id: AnalyzerId, edit device: Device, pace: Duration) {
  while ticket_added.derive(Int(id)).wait_for_item(() => Bench.take_ticket(id)) is :ok(ticket) {
    if tasks.sleep(pace * (ticket.ends - ticket.starts)) is not :woke { return }
    Bench.put_answer(id, device.perform(ticket.order, ticket.ends))
  }
}

// Hands out jobs and takes in answers, until the work is over or it's canceled.
fn direct<E>(edit state: Lab, truth: Truth, pace: Duration, tell: fn(Lab, [Event]) fails E) {
  loop {
    for run in state.work() {
      order = truth.order(run.job, state.dairy)
      Bench.put_ticket(run.analyzer, Ticket { order, starts: state.now, ends: run.ends })
    }

    events = state.take_events()
    tell(state, events)
    next = state.next_minute() else return
    if tasks.sleep(pace * (next - state.now)) is not :woke { return }

    // The lab gets all of a minute's answers or none, so that a cancel can't leave it with results
    // that it hasn't acted on.
    var answers = List<(AnalyzerId, Answer)>()
    for id in state.due() {
      :ok(answer) = answer_added.wait_for_item(() => Bench.take_answer(id)) else return
      answers.push((id, answer))
    }

    state.advance(answers)
  }
}

// Each of the lab's minutes takes `pace`, and `tell` is given each minute's events. If it's
// canceled, this returns the lab as it then stands.
pub fn run<E>(day: Morning, truth: Truth, pace: Duration, tell: fn(Lab, [Event]) fails E) -> Lab {
  proved require day.are_silos_linked()

  var state = Lab.new(day)
  with Bench = Trays {} {
    tasks.cancel_when(
      () => direct(edit state, truth, pace, tell),
      () => {
        var devices = truth.devices(day)
        tasks.each(edit devices, (at, device) => operate(AnalyzerId(at), edit device, pace))

        // Ending would cancel the lab, which still has tankers to admit if there are no analyzers.
        _ = tasks.sleep(forever)
      },
    )
  }

  state
}
