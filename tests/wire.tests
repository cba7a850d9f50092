import bytes
import codec
import json
import termination { Control, Job, Node, Signal, Stamp, Token }

test "messages read back as they were written" (stamp: Stamp, control: Control) {
  expect json.try_decode<Stamp>(json.encode(stamp)) == stamp
  expect json.try_decode<Control>(json.encode(control)) == control
  expect bytes.try_decode<Stamp>(bytes.encode(stamp)) == stamp
  expect bytes.try_decode<Control>(bytes.encode(control)) == control
}

// Nodes that run different versions have to understand each other.
test "the JSON form stays as it is" {
  stamp = Stamp { job: Job.from_node("crawl", 4), from: 1, to: 2, serial: 3 }
  expect json.encode(stamp)
    == `{"job":{"name":"crawl","origin":{"node":4}},"from":1,"to":2,"serial":3}`

  token = Token { round: 2, balance: -1, is_quiet: false }
  control = Control { job: Job.everywhere("search", 3), from: 2, to: 1, signal: :token(token) }
  expect json.encode(control)
    == `{"job":{"name":"search","origin":{"everywhere":3}},"from":2,"to":1,`
      + `"signal":{"token":{"round":2,"balance":-1,"is_quiet":false}}}`
}

test "the JSON form of an acknowledgment and a notice stays as it is" {
  (signal, text) = each(
    (Signal.ack(3), `{"ack":3}`),
    (Signal.finished, `"finished"`),
    (Signal.called_off, `"called_off"`),
  )
  expect json.encode(Control { job: Job.from_node("crawl", 4), from: 2, to: 1, signal })
    == `{"job":{"name":"crawl","origin":{"node":4}},"from":2,"to":1,"signal":` + text + "}"
}

test "the byte form stays as it is" {
  stamp = Stamp { job: Job.from_node("crawl", 4), from: 1, to: 2, serial: 3 }
  expect codec.hex(bytes.encode(stamp)) == "84610ab815b41608f202010382df30304345637261776cc1ccff04"

  token = Token { round: 2, balance: -1, is_quiet: false }
  (signal, hex) = each(
    (Signal.ack(3), "c1486003"),
    (Signal.token(token), "c14b7e83710a536630ad200002"),
    (Signal.finished, "c042db"),
    (Signal.called_off, "c0cf96"),
  )

  control = Control { job: Job.everywhere("a", 3), from: 2, to: 1, signal }
  expect codec.hex(bytes.encode(control)) == "847207610ab81508f2{hex}010282df3030434161c18e6b03"
}

test "a number that's out of range isn't read" {
  text = each(
    `{"job":{"name":"a","origin":{"everywhere":0}},"from":0,"to":0,"serial":0}`,
    `{"job":{"name":"a","origin":{"node":0}},"from":-1,"to":0,"serial":0}`,
    `{"job":{"name":"a","origin":{"node":0}},"from":0,"to":0,"serial":-1}`,
  )

  expect json.try_decode<Stamp>(text) is none
}

type Message = work(Stamp) | control(Control) | idle

test "no message panics a node, and one that's refused changes nothing" (
  is_ring: Bool,
  messages: List<Message>,
) {
  job = if is_ring { Job.everywhere("a", 3) } else { Job.from_node("a", 1) }
  var node = Node.new(1)
  node.start(job)
  for message in messages {
    before = node.outstanding()
    {
      match message {
        :work(stamp) => _ = node.receive_work(Stamp { ..stamp, job, to: 1 })
        :control(control) => _ = node.receive_control(Control { ..control, job, to: 1 })
        :idle => _ = node.go_idle(job)
      }
    } catch _ {
      expect node.outstanding() == before
    }
  }
}
