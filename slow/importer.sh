#!/bin/sh
# Adds the package to a new project, and releases and runs programs with many types of names. A
# release proves many of the package's claims again for its own types, and Stet's library's too, so
# it can fail for one pair when `stet prove` here passes.
# Run it from the package's folder. It takes about twenty minutes, and prints the times in README.md.
set -eu

package=$PWD
scratch=$(mktemp -d)
trap 'rm -rf "$scratch"' EXIT
cd "$scratch"

# A new user has nothing cached.
export STET_CACHE="$scratch/cache"

timed() {
  start=$(date +%s)
  "$@"
  echo "importer: $1 $2 took $(($(date +%s) - start)) s" >&2
}

stet new importer tool empty >/dev/null
cd importer

timed stet add "$package" local/fairloads >added.txt
cat added.txt
if grep -E 'could panic|of `panic`|may not terminate' added.txt; then
  echo "stet add warns about the package" >&2
  exit 1
fi

# Prints the type $2, which is of the kind $1, and the function $3, which makes one from a number.
define_name() {
  case $1 in
    int) type=Int value=n ;;
    u8 | u32 | u64 | i128) type=$1 value=n ;;
    char) type=Char value='Char(n)' ;;
    text) type=Text value='"name {n}"' ;;
    bytes) type='List<u8>' value='[n, n]' ;;
    array) type='[u8; 16]' value='[n; 16]' ;;
    tuple) type='(Text, Int)' value='("a", n)' ;;
    optional) type='Int?' value='if n > 1 { some(Int(n)) } else { none }' ;;
    record) type=Case value='Case { queue: "a", number: n }' ;;
    variant) type='staff(Text) | bot(u8)' value='if n > 2 { :staff("name {n}") } else { :bot(n) }' ;;
  esac

  if [ "$1" = record ]; then echo "data Case { queue: Text, number: u32 }"; fi
  echo "type $2 = $type"
  echo "fn $3(n: u8) -> $2 { $value }"
}

# Writes a program that makes every change and asks every question.
write_program() {
  cat <<END >src/main.stet
must only panic explicitly

import local/fairloads { Roster }

$(define_name "$1" Task task)
$(define_name "$2" Worker worker)

fn main() {
  (first, second) = (task(1), task(2))
  var desk = Roster<Task, Worker>.new([worker(1), worker(3)])
  _ = desk.add_tasks([(first, [worker(1)])])
  _ = desk.add_task(second, [worker(1)])
  _ = desk.set_eligible(second, [worker(1), worker(2)])
  _ = desk.add_worker(worker(2), [first])
  _ = desk.begin_task(first, worker(2))
  _ = desk.replace_worker(worker(2), worker(4))
  _ = desk.remove_worker(worker(4))
  _ = desk.begin_tasks([(first, worker(1)), (second, worker(1))])
  _ = desk.put_down(second)
  sizes = [
    desk.bottlenecks().size,
    desk.waiting().size,
    desk.loads().size,
    desk.assignment().size,
    desk.tasks_of(worker(1))?.size else 0,
    desk.eligible(second)?.size else 0,
    desk.begun_tasks_of(worker(1))?.size else 0,
    Int(desk.is_begun(second)),
    Int(desk.has_task(first) and desk.has_worker(worker(3))),
    Int(desk.worker_of(second) == some(worker(1))),
    desk.remove_task(first).size,
  ]

  Console.print(sizes.map(size => "{size}").join(" "))
}
END
}

answers="1 0 2 2 2 3 1 0 1 1 1"

write_program record variant
timed stet build
timed stet release
test "$(out/main)" = "$answers"

# Later releases reuse those proofs.
sed 's/task(2)/task(3)/' src/main.stet >edited.txt
mv edited.txt src/main.stet
timed stet release

failed=""
for pair in int,text text,int text,u32 text,text int,int u64,text u32,u64 i128,u8 bytes,char \
  array,tuple tuple,optional optional,bytes variant,record; do
  write_program "${pair%,*}" "${pair#*,}"
  stet release && test "$(out/main)" = "$answers" || failed="$failed $pair"
done

# A program that makes few calls has other claims to prove.
cat >src/main.stet <<'END'
import local/fairloads { Roster }

fn main() {
  var desk = Roster<Int, Text>.new(["Ann", "Bo"])
  for handoff in desk.add_task(1, ["Ann"]) + desk.remove_task(1) {
    Console.print("{handoff.task} from {handoff.from else "nobody"} to {handoff.to else "nobody"}")
  }
}
END

stet release && test "$(out/main)" = "1 from nobody to Ann
1 from Ann to nobody" || failed="$failed few-calls"

if [ -n "$failed" ]; then
  echo "importer: failed for$failed" >&2
  exit 1
fi

echo "importer: passed"
