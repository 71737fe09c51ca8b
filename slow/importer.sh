#!/bin/sh
# Adds the package to a new project, and releases and runs a program with key types of its own.
# That proves many of the package's claims again, so it can fail when `stet prove` here passes.
# Run it from the package's folder. It takes a few minutes, and prints the times in README.md.
set -eu

package=$PWD
scratch=$(mktemp -d)
trap 'rm -rf "$scratch"' EXIT
cd "$scratch"

# A new user has nothing cached.
export STET_CACHE="$scratch/cache"

timed() {
  start=$(date +%s)
  "$@"
  echo "importer: $1 $2 took $(($(date +%s) - start)) s" >&2
}

stet new importer tool empty >/dev/null
cd importer

timed stet add "$package" local/fairloads >added.txt
cat added.txt
if grep -E 'could panic|of `panic`|may not terminate' added.txt; then
  echo "stet add warns about the package" >&2
  exit 1
fi

cat >src/main.stet <<'END'
import local/fairloads { Roster }

data Case { queue: Text, number: u32 }
type Agent = staff(Text) | bot(u8)

fn main() {
  (first, second) = (Case { queue: "a", number: 1 }, Case { queue: "a", number: 2 })
  var desk = Roster<Case, Agent>.new([:bot(1), :staff("Ann")])
  _ = desk.add_tasks([(first, [:bot(1)])])
  _ = desk.add_task(second, [:bot(1)])
  _ = desk.set_eligible(second, [:bot(1), :bot(2)])
  _ = desk.add_worker(:bot(2), [first])
  _ = desk.begin_task(first, :bot(2))
  _ = desk.replace_worker(:bot(2), :staff("Di"))
  _ = desk.remove_worker(:staff("Di"))
  _ = desk.begin_tasks([(first, :bot(1)), (second, :bot(1))])
  _ = desk.put_down(second)
  sizes = [
    desk.bottlenecks().size,
    desk.waiting().size,
    desk.loads().size,
    desk.assignment().size,
    desk.tasks_of(:bot(1))?.size else 0,
    desk.eligible(second)?.size else 0,
    desk.begun_tasks_of(:bot(1))?.size else 0,
    Int(desk.is_begun(second)),
    desk.remove_task(first).size,
  ]

  Console.print("{sizes.map(size => "{size}").join(" ")} {desk.worker_of(second) == :bot(1)}")
}
END

timed stet build
timed stet release
test "$(out/main)" = "1 0 2 2 2 3 1 0 1 true"

# Later releases reuse those proofs.
sed 's/number: 2/number: 3/' src/main.stet >edited.txt
mv edited.txt src/main.stet
timed stet release

cat >src/main.stet <<'END'
import local/fairloads { Roster }

fn main() {
  var desk = Roster<Int, Text>.new(["Ann", "Bo"])
  for handoff in desk.add_task(1, ["Ann"]) + desk.remove_task(1) {
    Console.print("{handoff.task} from {handoff.from else "nobody"} to {handoff.to else "nobody"}")
  }
}
END

stet release
test "$(out/main)" = "1 from nobody to Ann
1 from Ann to nobody"
echo "importer: passed"
