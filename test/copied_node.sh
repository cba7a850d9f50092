#!/bin/sh
# Two copies of a node would give equal stamps, so a program that copies one mustn't build.
set -eu
mkdir -p tmp
dir=$(mktemp -d tmp/copied_node.XXXXXX)
trap 'rm -rf "$dir"' EXIT
status=0

# Builds a program in which node 0 starts a job, and then runs the given line.
build() {
  cat > "$dir/main.stet" <<END
import termination { Job, Node }

pub type Worker { node: Node }

fn main() {
  var node = Node.new(0)
  node.start(Job.from_node("crawl", 0))
  $1
}
END
  stet build "$dir/main.stet" --dev -o "$dir/main" > "$dir/log" 2>&1
}

builds() {
  build "$1" || { echo "should build: $1"; cat "$dir/log"; status=1; }
}

# It has to be the copy that's refused, and not some other mistake.
is_refused() {
  if build "$1"; then
    echo "shouldn't build: $1"
    status=1
  elif ! grep -q "error: .*can't be copied" "$dir/log"; then
    echo "refused for another reason: $1"
    cat "$dir/log"
    status=1
  fi
}

builds '_ = [Worker { node }, Worker { node: Node.new(1) }]'
is_refused '_ = [Worker { node }, Worker { node }]'
exit $status
