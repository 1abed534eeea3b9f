#!/bin/sh
# Runs the built demo on real files: its samples, some that are broken, and some very large ones.
set -e

work=$(mktemp -d)
trap 'rm -rf "$work"' EXIT
stet build demo/main.stet -o "$work/matrix"
cp -r demo/versions "$work/versions"
cd "$work"

./matrix versions 2027-01-07 python postgres mysql > out 2>&1
diff - out <<'END'
dropped python 3.9.18: release line 3.9 reached its end of life on 2025-10-31
dropped python 3.10: it reached its end of life on 2026-10-31
kept python 3.15: it has no end-of-life date
dropped postgres 13: it reached its end of life on 2025-11-13
dropped mysql 5.7: it reached its end of life on 2023-10-31
warning: kept mysql 8.0 so that the axis isn't empty, but it reached its end of life on 2026-04-30
{"python":["3.12","3.13","3.15"],"postgres":["15","17"],"mysql":["8.0"]}
END

./matrix versions 2027-01-07 postgres --optional mysql > out 2> log
test "$(cat out)" = '{"postgres":["15","17"],"mysql":[]}'

printf 'nightly\nstable\nbeta\n1.85.0\n' > versions/rust.txt
printf '25.0.0-rc.1\n24.1.0\n' > versions/node.txt
./matrix versions 2027-01-07 --skip-pre-releases rust --optional node > out 2>&1
diff - out <<'END'
skipped rust beta: it's a pre-release
skipped rust nightly: it's a pre-release
kept rust 1.85.0: it has no end-of-life date
kept rust stable: it has no end-of-life date
skipped node 25.0.0-rc.1: it's a pre-release
kept node 24.1.0: it has no end-of-life date
{"rust":["1.85.0","stable"],"node":["24.1.0"]}
END

./matrix versions 2027-01-07 rust --optional node > out 2> log
test "$(cat out)" = '{"rust":["1.85.0","beta","nightly","stable"],"node":["24.1.0","25.0.0-rc.1"]}'

expect_problem() {
  status=0
  ./matrix versions 2027-01-07 "$1" > out 2> log || status=$?
  test "$status" = 1
  test ! -s out
  test "$(tail -n 1 log)" = "$2"
}

expect_problem ruby 'in versions: "ruby.txt": the file is missing'

printf '3.3\n3.4,\n' > versions/ruby.txt
expect_problem ruby 'in versions: "ruby.txt", line 2: expected a version, but found "3.4,"'

# A link can't bring in a file from outside the folder. The runtime logs a line of its own first.
echo 1.0 > outside.txt
ln -s ../outside.txt versions/linked.txt
expect_problem linked "in versions: \"linked.txt\": the file can't be read: access is denied"

# There's no limit on a file's size. These have 200,000 versions, and the even ones have ended.
seq 200000 -1 1 | sed 's/^/1./' > versions/large.txt
seq 2 2 200000 | sed 's/.*/large,1.&,2020-01-01/' >> versions/end-of-life.csv
./matrix versions 2027-01-07 large > out 2> log
echo "{\"large\":[$(seq 1 2 200000 | sed 's/.*/"1.&"/' | paste -s -d , -)]}" | cmp - out
test "$(grep -c '^dropped' log)" = 100000

# Each of 200,000 versions has a release line of its own, and the even ones have no date yet.
seq 200000 -1 1 | sed 's/.*/1.&.7/' > versions/lines.txt
seq 1 2 200000 | sed 's/.*/lines,1.&.*,2020-01-01/' >> versions/end-of-life.csv
seq 2 2 200000 | sed 's/.*/lines,1.&.*,none/' >> versions/end-of-life.csv
echo 'lines,1.*,2019-01-01' >> versions/end-of-life.csv
timeout 60 ./matrix versions 2027-01-07 lines > out 2> log
echo "{\"lines\":[$(seq 2 2 200000 | sed 's/.*/"1.&.7"/' | paste -s -d , -)]}" | cmp - out
test "$(grep -c '^dropped lines \(.*\)\.7: release line \1 reached .* 2020-01-01$' log)" = 100000

# A version with a million numbers is on as many lines. Looking up each one would take minutes.
seq 1000000 | paste -s -d . - > versions/long.txt
echo 'long,1.2.*,2020-01-01' >> versions/end-of-life.csv
echo "long,$(cat versions/long.txt).0.*,none" >> versions/end-of-life.csv
timeout 60 ./matrix versions 2027-01-07 --optional long > out 2> log
test "$(cat out)" = '{"long":[]}'

# All of 200,000 versions are pre-releases, and the last has its word after a million numbers.
seq 199999 | sed 's/.*/1.0rc&/' > versions/candidates.txt
echo "$(cat versions/long.txt)rc1" >> versions/candidates.txt
timeout 60 ./matrix versions 2027-01-07 --skip-pre-releases candidates > out 2> log
echo "{\"candidates\":[\"$(cat versions/long.txt)rc1\"]}" | cmp - out
test "$(grep -c '^skipped' log)" = 199999

# Each of 200,000 versions has a name of its own, and has ended. One in the middle ended last.
seq 200000 | tr 0-9 a-j > versions/names.txt
sed 's/.*/names,&,2020-01-01/; 123456s/2020/2021/' versions/names.txt >> versions/end-of-life.csv
timeout 60 ./matrix versions 2027-01-07 names > out 2> log
test "$(cat out)" = '{"names":["bcdefg"]}'
test "$(grep -c '^dropped' log)" = 199999
