import termination { Action, Control, Node }

pub fn cluster(size: Size) -> List<Node> { List.filled_by(size, id => Node.new(id)) }

// The control message of a report that has to return just that.
pub fn only_control(actions: [Action]) -> Control {
  [:send(control)] = actions else panic("expected one control message, and got {actions}")
  control
}
