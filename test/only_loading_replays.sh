#!/bin/sh
# Plants a replay in a copy of the page, at each place where one mustn't be, and expects the compiler
# to refuse it.
set -eu

scratch=$(mktemp -d)
trap 'rm -rf "$scratch"' EXIT
mkdir "$scratch/site"
cp -R package.stet saved "$scratch"
cp -R site/src site/index.html site/style.css "$scratch/site"

# Adds the code $3 to the file $1, below the line that has $2. The report has to say $4, or else
# that a claim is broken.
expect_refused() {
  file=site/src/$1
  reason=${4:-'breaks a `claim never uses'}
  {
    grep -q '^import ./transcript' "$file" || echo 'import ./transcript { Transcript }'
    awk -v above="$2" -v code="$3" '{ print } index($0, above) { print code }' "$file"
  } > "$scratch/$file"

  report=$(cd "$scratch" && stet check 2>&1) || true
  case $report in
    *"$reason"*) cp "$file" "$scratch/$file" ;;
    *) printf 'Nothing refused a replay in %s, below "%s":\n%s\n' "$1" "$2" "$report"; exit 1 ;;
  esac
}

swap='@current = @current.map(it => Transcript(it).replay())'

expect_refused session.stet 'pub fn act(' "  if action is :resume { $swap }"

# Nor may a task, a view's handler or the timer itself have one.
expect_refused session.stet 'await Window.wait_for(' "    $swap"
expect_refused desk.stet 'fn press(' '    if Transcript(drill).replay().is_closed() { return }'
expect_refused pace.stet ':stalled => {' '      drill = Transcript(drill).replay()'

# The claim lets off one function, which no other file can call.
expect_refused session.stet 'pub fn act(' '  @current = loading.restored()' 'is private'
