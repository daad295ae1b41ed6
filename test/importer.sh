#!/bin/sh
# Releases a program whose Memory is behind a port, as one in hardware is, and so can't be proved.
# An importer's release has to prove each `proved require` and each claim on a type in the package,
# so one of those that's about the memory would pass every other check here, and stop that release.
set -eu

package=$PWD
project=$(mktemp -d)
trap 'rm -rf "$project"' EXIT
cd "$project"
stet new . tool empty
stet add "$package" local/executive
cat > src/main.stet <<'END'
import local/executive { Job, Plan, Ram, Stage, Memory }

port Battery {
  peek(address: Size) -> u64
  poke(address: Size, word: u64)
}

type Cells { words: List<u64> }

Cells is Battery {
  fn peek(self, address: Size) -> u64 { @words[address] }
  fn poke(edit self, address: Size, word: u64) { @words[address] = word }
}

type Backed { count: Size }

Backed is Memory {
  fn size(self) -> Size { @count }
  fn load(self, address: Size) -> u64 { Battery.peek(address) }
  fn store(edit self, address: Size, word: u64) { Battery.poke(address, word) }
}

fn advance(edit stage: Stage) { stage.add(0, 2) }
fn go_again(edit stage: Stage) { stage.repeat_every(10) }

fn main() {
  navigation = Job {
    name: "navigation",
    priority: 1,
    importance: :essential,
    phases: [advance, go_again],
    first_call: 0,
  }

  plan = Plan { jobs: [navigation], slots: 4, results: 1, calm_period: 500 }
  with Battery = Cells { words: List.filled(plan.memory_size(), u64(0)) } {
    var computer = executive.start(plan, Backed { count: plan.memory_size() })
    for now in 0..100 { _ = computer.step(now) }
    computer = executive.resume(plan, computer.into_memory(), 100)
    _ = computer.recall(0, 100)
    _ = computer.request(0, 100)
    Console.print("{computer.result(0)} miles")
  }
}
END

stet release
test "$(out/main)" = "20 miles"
