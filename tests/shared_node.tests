// Tasks share node 1 through README.md's Worker, while node 0 watches for the announcement.
import tasks
import termination { Action, Arrival, Control, Job, Node, NodeId, Refusal, Stamp }

import ./helpers { crawl }

// `pieces` counts each job's work that's queued or running.
type Worker { node: Node, pieces: Map<Job, Int> = Map() }

// No other task runs during a call of this port, so each method is one step.
shared port Work = Worker { start, receive_work, finish_piece, send_work, receive_control }

// Starting a job counts as one piece of its work.
fn Worker.start(edit self, job: Job) fails Refusal {
  @node.start(job)
  @pieces.increment(job)
}

fn Worker.receive_work(edit self, stamp: Stamp) -> Arrival fails Refusal {
  arrival = @node.receive_work(stamp)
  if arrival is :accepted(_) { @pieces.increment(stamp.job) }
  arrival
}

// Call this once for each piece, when it's done or you've dropped it on `:stop`.
fn Worker.finish_piece(edit self, job: Job) -> List<Action> {
  @pieces[job] -= 1
  if @pieces[job] > 0 { return [] }
  @pieces.swap_remove(job)
  @node.go_idle(job)
}

fn Worker.send_work(edit self, job: Job, to: NodeId) -> Stamp fails Refusal {
  @node.send_work(job, to)
}

fn Worker.receive_control(edit self, control: Control) -> List<Action> fails Refusal {
  @node.receive_control(control)
}

// Node 0. For each announcement, it notes how many of the job's pieces had been done by then.
type Watcher { node: Node, done: Map<Job, Int> = Map(), announced: List<(Job, Int)> = [] }

shared port Home = Watcher { hand_out, receive_control, note_done, announcements }

// Starts the job, stamps this many pieces for node 1, and goes idle.
fn Watcher.hand_out(edit self, job: Job, count: Size) -> (List<Stamp>, List<Action>) fails Refusal {
  @node.start(job)
  stamps = List.filled_by(count, _ => @node.send_work(job, 1))
  (stamps, @node.go_idle(job))
}

fn Watcher.receive_control(edit self, control: Control) -> List<Action> fails Refusal {
  actions = @node.receive_control(control)
  job = control.job
  if actions.has(:announce(job)) { @announced.push((job, @done.get(job) else 0)) }
  actions
}

fn Watcher.note_done(edit self, job: Job) { @done.increment(job) }

fn Watcher.announcements(self) -> List<(Job, Int)> { @announced }

// Carries control messages between the two nodes, until none is left.
fn carry(take actions: List<Action>) {
  while actions.pop() is some(action) {
    :send(control) = action else continue
    _ = tasks.sleep(1ms)
    actions.append(
      if control.to == 0 { Home.receive_control(control) } else { Work.receive_control(control) }
    )
  }
}

fn do_piece(job: Job, takes: Duration) {
  _ = tasks.sleep(takes)
  Home.note_done(job)
  carry(Work.finish_piece(job))
}

fn handle(stamp: Stamp, arrives: Duration, takes: Duration) {
  _ = tasks.sleep(arrives)
  match Work.receive_work(stamp) {
    :accepted(actions) => {
      carry(actions)
      do_piece(stamp.job, takes)
    }
    :repeat(actions) | :called_off(actions) => carry(actions)
  }
}

const sweep_of_two = Job.everywhere("sweep", 2)

with Home = Watcher { node: Node.new(0) }, Work = Worker { node: Node.new(1) }

test "a job is announced after both pieces, whenever the second arrives" {
  (stamps, actions) = Home.hand_out(crawl, 2)
  expect actions == []

  second_arrives = 1ms * each(0..30)
  _ = tasks.all(() => handle(stamps[0], 5ms, 10ms), () => handle(stamps[1], second_arrives, 10ms))
  expect Home.announcements() == [(crawl, 2)]
}

type Millis = Int where 0 <= it <= 12

// A piece of work arrives twice, and is done by the task that it comes to first.
data Piece { arrives: Millis, arrives_again: Millis, takes: Millis }

fn run_job(job: Job, pieces: [Piece]) {
  (stamps, actions) = Home.hand_out(job, pieces.size)
  _ = tasks.all(
    () => carry(actions),  // The token may have been waiting for node 0 to start.
    () => tasks.map_index(2 * pieces.size, at => {
      piece = pieces[at / 2]
      arrives = if at % 2 == 0 { piece.arrives } else { piece.arrives_again }
      handle(stamps[at / 2], 1ms * arrives, 1ms * piece.takes)
    }),
  )
}

test "however tasks overlap, each job is announced once, after all of its work" (
  first: Piece,
  others: List<Piece>,
  starts: Millis,
) {
  pieces = [first] + others
  _ = simulate(
    only: [],
    () => tasks.all(
      () => run_job(crawl, pieces),
      () => run_job(sweep_of_two, pieces),
      () => {
        _ = tasks.sleep(1ms * starts)
        Work.start(sweep_of_two)
        do_piece(sweep_of_two, 3ms)
      },
    ),
  )

  announced = Home.announcements().sorted_by(((job, _)) => job.name)
  expect announced == [(crawl, pieces.size), (sweep_of_two, pieces.size + 1)]
}
