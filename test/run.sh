#!/bin/sh
# Tests the built program, $PROGRAM, with real locks, editors, signals and permissions. It runs in
# an empty folder.
set -eu
unset VISUAL

# wait_for TEST...: waits up to 30 seconds for the test to pass.
wait_for() {
  for _ in $(seq 300); do
    if "$@"; then return; fi
    sleep 0.1
  done
  echo "still not true: $*"
  exit 1
}

# expect_exit CODE COMMAND...: saves what the command prints in the file out, and checks its code.
expect_exit() {
  expected=$1
  shift
  code=0
  "$@" > out 2>&1 || code=$?
  test "$code" = "$expected" || { echo "$*: exit code $code, not $expected"; cat out; exit 1; }
}

expect_text() { grep -qF -- "$1" out || { echo "expected '$1' in:"; cat out; exit 1; }; }
mail() { "$PROGRAM" 'our mail' "$@"; }
is_listed() { mail list --all | grep -q "$1"; }
id_of() { mail list | awk -v subject="$1" '$NF == subject { print $1 }'; }
queued() { ls 'our mail/outbox' | wc -l; }

# letter NAME [REFERENCES]
letter() {
  printf 'From: cy@a.test\nSubject: %s\nMessage-ID: <%s@a>\nReferences: %s\n\nAbout %s.\n' \
    "$1" "$1" "${2-}" "$1"
}

# This editor saves $TYPED, and stays open for as long as the file $HOLD is there, up to a minute.
cat > editor <<'END'
#!/bin/sh
trap 'touch hung-up; exit 1' HUP
echo "$TYPED" >> "$2"
for _ in $(seq 600); do
  test -e "${HOLD-}" || exit 0
  sleep 0.1
done
END
chmod +x editor
export EDITOR='./editor --wait'
trap 'rm -f hold-*' EXIT

# start NAME ID: starts a reply in the background, whose author will try three times to send it.
start() {
  touch "hold-$1"
  printf 's\ns\ns\n' > answers
  HOLD="hold-$1" TYPED="From $1" "$PROGRAM" 'our mail' reply "$2" --as "$1" \
    < answers > "$1.out" 2>&1 &
  wait_for grep -rqs "^From $1" 'our mail/one-reply/drafts'
}

# A founder's strict umask doesn't shut the other one out.
mkdir -m 2770 'our mail'
umask 077
mail init 'Shop <help@shop.test>'
letter refund | mail deliver
letter login | mail deliver

# Two claims join.
refund=$(id_of refund)
login=$(id_of login)
start ann "$refund"
ann=$!
expect_exit 1 mail reply "$refund" --as bob
expect_text 'ann is answering'
expect_exit 1 flock -n 'our mail/one-reply/drafts/1' true
start bob "$login"
bob=$!
letter both '<login@a> <refund@a>' | mail deliver
rm hold-ann
wait $ann
grep -q 'About both' ann.out
rm hold-bob
expect_exit 1 wait $bob
grep -q 'ann claimed first' bob.out
test "$(queued)" = 1
grep -q '^From ann' 'our mail'/outbox/*.eml
expect_exit 0 mail show "$login"
expect_text 'Draft 2 by bob'
test -z "$(find 'our mail' ! -perm -g+rw -o -perm /o+rwx)"

# A kill ends the claim and the editor, and what had been saved goes to the other founder.
letter invoice | mail deliver
start dee "$(id_of invoice)"
kill -KILL $!
wait_for is_listed 'waiting.*invoice'
wait_for test -e hung-up
echo s | TYPED='and Bob' mail resume 3 --as bob > out
grep -l '^From dee' 'our mail'/outbox/*.eml > found
grep -q '^and Bob' "$(cat found)"

# A script that holds the folder's lock delivers before a reply that's waiting to be checked.
letter late | mail deliver
start eve "$(id_of late)"
eve=$!
letter later '<late@a>' > 'our mail/tmp/later'
flock 'our mail' sh -c 'rm hold-eve; sleep 1; mv "our mail/tmp/later" "our mail/new/"'
wait $eve
grep -q 'Held back' eve.out

# Of eight replies that start at once, one is queued.
letter rush | mail deliver
rush=$(id_of rush)
for n in 1 2 3 4 5 6 7 8; do
  echo s | TYPED="Rush $n" mail reply "$rush" --as "founder$n" > /dev/null 2>&1 &
done
wait
test "$(queued)" = 4

# A close holds its conversation while it asks, and a kill leaves nothing of it.
letter spam | mail deliver
spam=$(id_of spam)
ls -R 'our mail' > before
mkfifo keys
"$PROGRAM" 'our mail' close "$spam" --as ann <> keys > ann.out &
wait_for grep -q 'Close this conversation' ann.out
is_listed 'claimed by ann.*spam'
test -z "$(find 'our mail' -path '*/one-reply*' ! -perm -g+rw)"
expect_exit 1 mail reply "$spam" --as bob
kill -KILL $!
wait_for is_listed 'waiting.*spam'
ls -R 'our mail' | cmp - before

# Of eight closes that start at once, one goes through.
for n in 1 2 3 4 5 6 7 8; do
  echo y | mail close "$spam" --as "founder$n" > /dev/null 2>&1 &
done
wait
test "$(mail show "$spam" | grep -c '^--- Closed by founder')" = 1
test "$(mail reopen "$spam" --as ann)" = 'Reopened cy@a.test.'
test "$(queued)" = 4
expect_exit 2 mail close "$spam" --again

# Something that can't be read as mail stops the check, and doesn't hang it.
mkfifo 'our mail/new/pipe'
expect_exit 3 mail list
expect_text new/pipe
expect_exit 2 mail reply

# A mail server is told to try again later, unless its command line is wrong.
letter full > message
(ulimit -f 0; expect_exit 75 mail deliver < message)
expect_exit 2 mail deliver now < message
