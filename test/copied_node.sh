#!/bin/sh
# Two copies of a node would give equal stamps, so a program that copies one mustn't build.
set -eu
mkdir -p tmp
dir=$(mktemp -d tmp/copied_node.XXXXXX)
trap 'rm -rf "$dir"' EXIT
status=0

# Builds a program in which node 0 starts a job, and then runs the given line.
build() {
  cat > "$dir/main.stet" <<END
import termination { Job, Node }

pub type Worker { node: Node }

pub fn Worker.new(take node: Node) -> Worker { Worker { node } }

pub fn twin<T: Copy + Owned>(value: T) -> T { value }

fn main() {
  var node = Node.new(0)
  node.start(Job.from_node("crawl", 0))
  $1
}
END
  stet build "$dir/main.stet" --dev -o "$dir/main" > "$dir/log" 2>&1
}

builds() {
  build "$1" || { echo "should build: $1"; cat "$dir/log"; status=1; }
}

# It has to fail with this code, so that some other mistake doesn't pass for the copy.
is_refused() {
  if build "$2"; then
    echo "shouldn't build: $2"
    status=1
  elif ! grep -q "error: $1:" "$dir/log"; then
    echo "refused for another reason: $2"
    cat "$dir/log"
    status=1
  fi
}

builds '_ = [Worker { node }, Worker { node: Node.new(1) }]'
is_refused use-after-move '_ = [Worker { node }, Worker { node }]'

# The other ways in which Stet copies a value. The last stands for any generic code that does.
is_refused use-after-move '_ = [Worker.new(node), Worker.new(node)]'
is_refused unmet-trait '_ = [copy node]'
is_refused move-borrowed '_ = List.filled_by(2, _ => Worker { node })'
is_refused move-borrowed 'nodes: List<Node> = [node]; _ = nodes.map(each => Worker.new(each))'
is_refused unmet-trait '_ = List.filled(2, node)'
is_refused unmet-trait '_ = twin(node)'
exit $status
